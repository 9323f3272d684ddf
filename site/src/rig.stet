// How a mobile is hung in the room, and where that puts each arm and cup.
import ./mobile { Mobile }
import ./room
import ./vector { Vector }

// `notch` is the length of one unit of distance. There's a cord above each arm and above each cup.
pub data Rig {
  mobile: Mobile,
  notch: F64,
  arm_cords: List<F64>,
  cup_cords: List<F64>,
  hook_x: F64,
  thrower_x: F64,
}

// An arm, which hangs from `hook` by its `pivot`.
pub data Beam { hook: Vector, pivot: Vector, left: Vector, right: Vector }

// A cup is the lower half of a circle around `mouth`.
pub data Cup { hook: Vector, mouth: Vector }

pub data Pose { beams: List<Beam>, cups: List<Cup> }

pub fn Rig.origin(self) -> Vector { Vector { x: @thrower_x, y: room.throwing_line } }

// Where everything comes to rest with these weights in the cups.
pub fn Rig.at_rest(self, loads: [Int]) -> Pose { @pose(@mobile.tilts(loads)) }

// `tilts` has each arm's angle, and `turns` how far it has turned on its cord, both in degrees.
pub fn Rig.pose(self, tilts: [F64], turns: List<F64> = []) -> Pose {
  // Each branch's hook is kept under the number of its first cup. The arms come from the top down,
  // so each finds its hook there, and leaves its two ends for the branches below.
  var hooks = List.filled(@mobile.cup_count(), Vector { x: @hook_x })
  var beams = List<Beam>()
  for i, arm in @mobile.arms {
    angle = tilts[i].to_radians()
    foreshortening = (turns.get(i) else 0.0).to_radians().cos()
    step = Vector { x: angle.cos() * foreshortening, y: angle.sin() } * @notch
    hook = hooks[arm.first]
    pivot = hook.lowered(@arm_cords[i])
    beam = Beam {
      hook,
      pivot,
      left: pivot - step * F64(arm.left),
      right: pivot + step * F64(arm.right),
    }

    hooks[arm.first] = beam.left
    hooks[arm.middle] = beam.right
    beams.push(beam)
  }

  cups =
    List.filled_by(hooks.size, i => Cup { hook: hooks[i], mouth: hooks[i].lowered(@cup_cords[i]) })
  Pose { beams, cups }
}
