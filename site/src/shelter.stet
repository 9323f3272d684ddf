// Which cups can be thrown into. A cup is open if some lob drops into it without touching anything,
// and is still caught when it's aimed a little off. Otherwise it's sheltered, and has a lid that
// keeps every weight out.
import ./flight { Course, Flight }
import ./rig { Rig }
import ./vector { Vector }

// How far off the aim can be, in any of the four directions.
pub const leeway = 6.0

const slips = [
  Vector { x: leeway },
  Vector { x: -leeway },
  Vector { y: leeway },
  Vector { y: -leeway },
]

// The peak of a lob that drops into `cup`. It's none if the cup is sheltered, or full.
pub fn clear_lob(rig: Rig, loads: [Int], cup: Size) -> Vector? {
  claim if result is some(peak) {
    Course.through(rig, loads).throw(peak).landing == :caught(cup)
  }

  if loads[cup] != 0 { return none }
  pose = rig.at_rest(loads)
  course = Course(rig.origin(), pose, loads)
  mouth = pose.cups[cup].mouth
  for offset in [0.0, -16.0, 16.0] {
    for rise in 40..mouth.y.to_int_clamped() by 8 {
      peak = peak_above(course.origin, mouth + Vector { x: offset }, F64(rise))
      if is_clear(course, peak, cup) { return peak }
    }
  }

  none
}

// A slip that strikes the inside of the bowl is caught, but it's too near a miss to count here.
fn is_clear(course: Course, peak: Vector, cup: Size) -> Bool {
  flight = course.throw(peak)
  flight.knocks.is_empty()
    and flight.landing == :caught(cup)
    and slips.all(slip => course.throw(peak + slip).settles_in(cup))
}

// The peak of the arc that climbs to `rise` above `mouth`, and then falls through it. The time
// that each part takes goes by the square root of its height.
fn peak_above(origin: Vector, mouth: Vector, rise: F64) -> Vector {
  climb = (origin.y - mouth.y + rise).sqrt()
  Vector { x: origin.toward(mouth, climb / (climb + rise.sqrt())).x, y: mouth.y - rise }
}

pub fn is_sheltered(rig: Rig, loads: [Int], cup: Size) -> Bool {
  loads[cup] == 0 and clear_lob(rig, loads, cup) is none
}

pub fn sheltered_cups(rig: Rig, loads: [Int]) -> List<Bool> {
  List.filled_by(loads.size, cup => is_sheltered(rig, loads, cup))
}

// Where a lob goes, with a lid on each cup that's sheltered as the mobile rests before the throw.
pub fn flight_of(rig: Rig, loads: [Int], peak: Vector) -> Flight {
  Course.through(rig, loads).throw_with_lids(peak, cup => is_sheltered(rig, loads, cup))
}
