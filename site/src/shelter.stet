// Which cups can be thrown into. A cup is open if some lob drops into it without touching anything
// on the way, even when it's aimed a little off. Otherwise it's sheltered.
import ./flight { Course }
import ./rig { Rig }
import ./vector { Vector }

// How far off the aim can be, in any of the four directions.
pub const leeway = 5.0

const slips = [
  Vector {},
  Vector { x: leeway },
  Vector { x: -leeway },
  Vector { y: leeway },
  Vector { y: -leeway },
]

// The peak of a lob that drops into `cup`. It's none if the cup is sheltered, or full.
pub fn clear_lob(rig: Rig, loads: [Int], cup: Size) -> Vector? {
  if loads[cup] != 0 { return none }
  pose = rig.at_rest(loads)
  course = Course(rig.origin(), pose, loads)
  mouth = pose.cups[cup].mouth
  for rise in 30..mouth.y.to_int_clamped() by 6 {
    peak = peak_above(course.origin, mouth, F64(rise))
    if slips.all(slip => course.drops_cleanly_into(cup, peak + slip)) { return peak }
  }

  none
}

// The peak of the arc that climbs to `rise` above `mouth`, and then falls through it. The time
// that each part takes goes by the square root of its height.
fn peak_above(origin: Vector, mouth: Vector, rise: F64) -> Vector {
  climb = (origin.y - mouth.y + rise).sqrt()
  Vector { x: origin.toward(mouth, climb / (climb + rise.sqrt())).x, y: mouth.y - rise }
}

pub fn is_sheltered(rig: Rig, loads: [Int], cup: Size) -> Bool {
  loads[cup] == 0 and clear_lob(rig, loads, cup) is none
}

pub fn sheltered_cups(rig: Rig, loads: [Int]) -> List<Bool> {
  List.filled_by(loads.size, cup => is_sheltered(rig, loads, cup))
}
