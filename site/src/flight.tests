import random
import ./gallery { straight_exhibits, tour }
import ./rig { three_cup_rig }

// The thrower is at (480, 655). While the mobile is level, its cups are at (200, 300), (350, 310)
// and (600, 240).
fn course(loads: [Int]) -> Course {
  rig = three_cup_rig()
  Course(rig.origin(), rig.pose([0.0, 0.0]), loads)
}

const into_third_cup = Vector { x: 565.0, y: 150.0 }

test "a lob peaks where it was aimed" {
  flight = course([0, 0, 0]).throw(Vector { x: 700.0, y: 400.0 })
  top = flight.path.min_by(point => point.y) else panic("a path is never empty")
  expect top.distance_to(Vector { x: 700.0, y: 400.0 }) < 2.0
  expect flight.landing == :missed and flight.knocks.is_empty()
}

test "a weight that drops through a cup's mouth is caught" {
  flight = course([0, 0, 0]).throw(into_third_cup)
  expect flight.landing == :caught(2) and flight.knocks.is_empty()
}

test "a weight can rattle in off the rim" {
  flight = course([0, 0, 0]).throw(Vector { x: 580.0, y: 150.0 })
  expect flight.landing == :caught(2) and flight.knocks.size == 1
}

test "a weight that clears the rim and strikes the inside of the bowl is caught" {
  flight = Course.through(straight_exhibits[0].rig, [0, 0]).throw(Vector { x: 536.0, y: 247.0 })
  expect flight.landing == :caught(1) and flight.knocks.size == 1
}

test "a weight that keeps rattling on a rim falls off at its fifth knock" {
  level = course([0, 0, 0])
  var fallen = 0
  for tenths in 5400..6000 {
    for y in 100..220 by 10 {
      flight = level.throw(Vector { x: F64(tenths) / 10.0, y: F64(y) })
      expect flight.knocks.size <= 5
      if flight.knocks.size < 5 { continue }
      expect flight.landing == :missed
      fallen += 1
    }
  }

  expect fallen > 0
}

// Whether the middle of a weight is in the mouth or the bowl of a cup.
pub fn is_inside(at: Vector, mouth: Vector) -> Bool {
  at.y >= mouth.y and at.distance_to(mouth) <= room.cup_radius
}

test "a weight that has rattled off First Pair's A doesn't fall through it" {
  rig = straight_exhibits[0].rig
  (level, mouth) = (Course.through(rig, [0, 0]), rig.at_rest([0, 0]).cups[0].mouth)
  expect level.throw(Vector { x: 390.0, y: 286.0 }).landing == :caught(0)
  flight = level.throw(Vector { x: 390.0, y: each(287.0, 288.0, 291.0) })
  expect flight.landing == :missed and not flight.path.any(at => is_inside(at, mouth))
}

test "at its fifth knock on First Pair's A, a weight leaps to the right and comes down clear" {
  (y, comes_down_at) = each((287.0, 520.0), (288.0, 523.0), (291.0, 536.0))
  flight = Course.through(straight_exhibits[0].rig, [0, 0]).throw(Vector { x: 390.0, y })
  expect flight.knocks.size == 5 and flight.knockout?.step == flight.knocks[4]
  (leap, end) = (flight.path[flight.knocks[4]..], flight.path[flight.path.size - 1])
  expect leap[1].x > leap[0].x and leap[1].y < leap[0].y
  expect end.x.round() == comes_down_at and end.y >= room.floor - room.weight_radius
}

test "a weight that hits an arm is knocked clear, and touches nothing else" {
  flight = course([0, 0, 0]).throw(Vector { x: 550.0, y: 60.0 })
  expect flight.landing == :missed and flight.knocks.size == 1
}

test "a full cup takes no second weight" {
  flight = course([0, 0, 6]).throw(into_third_cup)
  expect flight.landing == :missed and flight.knocks.size > 0
}

test "a weight that hits a cup from below isn't caught" {
  flight = course([0, 0, 0]).throw(Vector { x: 680.0, y: 170.0 })
  expect flight.landing == :missed and flight.knocks.size > 0
}

test "any throw comes down within a few seconds, in an empty cup or on the floor" (x: u16, y: u16) {
  loads = [each(0, 1), each(0, 2), 0]
  flight = course(loads).throw(Vector { x: F64(x % 1000), y: F64(y % 900) })
  end = flight.path.last() else panic("a path is never empty")
  expect F64(flight.path.size) < 6.0 * steps_a_second
  match flight.landing {
    :caught(cup) => expect loads[cup] == 0
    :missed => expect end.y >= room.floor - room.weight_radius
  }
}

// `out_at` is the step of the knock that put the weight out of play, if one did.
pub data Seen { landing: Landing, out_at: Size? = none, was_an_arm: Bool = false }

// What someone who watched the path would say. The weight is caught by the first empty cup whose
// mouth it comes down through, unless it has bounced off more than a few empty cups' rims by then.
pub fn as_seen(flight: Flight, pose: Pose, loads: [Int]) -> Seen {
  var rattles = 0
  for step in 1..flight.path.size {
    (before, now) = (flight.path[step - 1], flight.path[step])
    for i, cup in pose.cups {
      if loads[i] != 0 { continue }
      if before.y < cup.mouth.y <= now.y and (now.x - cup.mouth.x).abs() < room.cup_radius {
        return Seen { landing: :caught(i) }
      }
    }

    if flight.knocks.has(step) {
      rattles += 1
      if is_on_a_rim(now, empty_mouths(pose, loads)) and rattles < 5 { continue }
      was_an_arm =
        pose.beams.any(beam => just_touches(now, now.nearest_between(beam.left, beam.right)))
      return Seen { landing: :missed, out_at: step, was_an_arm }
    }
  }

  Seen { landing: :missed }
}

fn empty_mouths(pose: Pose, loads: [Int]) -> List<Vector> {
  var mouths = List<Vector>()
  for i, cup in pose.cups {
    if loads[i] == 0 { mouths.push(cup.mouth) }
  }

  mouths
}

const rim_ends = [Vector { x: -room.cup_radius }, Vector { x: room.cup_radius }]

fn is_on_a_rim(weight: Vector, mouths: [Vector]) -> Bool {
  mouths.any(
    mouth => weight.y <= mouth.y and rim_ends.any(end => just_touches(weight, mouth + end))
  )
}

fn just_touches(weight: Vector, point: Vector) -> Bool {
  weight.distance_to(point).is_near(room.weight_radius, 1e-9)
}

test "a weight is caught, or knocked out of play, just when it's seen to be" (seed: u16) {
  var rng = random.new(seed)
  for exhibit in straight_exhibits {
    rig = exhibit.rig
    loads = rng.sample(rig.mobile.answer + [0; 9], rig.mobile.cup_count())
    (pose, at_rest) = (rig.at_rest(loads), Course.through(rig, loads))
    for _ in 0..20 {
      flight = at_rest.throw(Vector { x: room.width * rng.float(), y: 600.0 * rng.float() })
      seen = as_seen(flight, pose, loads)
      expect flight.landing == seen.landing and flight.knockout?.step == seen.out_at
      expect (flight.knockout?.by == :arm) == seen.was_an_arm
    }
  }
}

// A lob that comes down on one end of a rim, or just beside it.
fn lob_at_a_rim(origin: Vector, mouth: Vector, edit rng: random.Rng) -> Vector {
  target = mouth + rim_ends[rng.below(2)] + Vector { x: 30.0 * rng.float() - 15.0 }
  rise = room.weight_radius + 150.0 * rng.float() * rng.float()
  climb = (origin.y - target.y + rise).sqrt()
  Vector { x: origin.toward(target, climb / (climb + rise.sqrt())).x, y: target.y - rise }
}

// Cups can hang close enough for a weight to rattle on two, so this looks at every empty one.
test "a weight that touches only rims is caught, or else passes outside every empty cup" (
  seed: u16,
) {
  set_time_limit(120s)
  var rng = random.new(seed), rattled_off = 0
  for exhibit in tour {
    rig = exhibit.rig
    loads = rng.sample(rig.mobile.answer + [0; 9], rig.mobile.cup_count())
    (at_rest, mouths) = (Course.through(rig, loads), empty_mouths(rig.at_rest(loads), loads))
    for mouth in mouths {
      for _ in 0..60 {
        flight = at_rest.throw(lob_at_a_rim(at_rest.origin, mouth, edit rng))
        if flight.landing != :missed { continue }
        if not flight.knocks.all(step => is_on_a_rim(flight.path[step], mouths)) { continue }
        expect not flight.path.any(at => mouths.any(other => is_inside(at, other)))
        if flight.knockout is not none { rattled_off += 1 }
      }
    }
  }

  expect rattled_off > 0
}
