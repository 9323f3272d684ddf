// Checks that a mobile has room to swing, whatever is thrown into it.
import ./mobile { most_tilt }
import ./rig { Beam, Pose, Rig }
import ./room
import ./vector { Vector }

// Tries each arm level and fully down at either end, in every combination. The gap that this asks
// for allows for the angles in between.
pub fn swings_freely(rig: Rig) -> Bool {
  arm_count = rig.mobile.arms.size
  for combination in 0..3.pow(arm_count) {
    tilts = List.filled_by(arm_count, i => F64((combination / 3.pow(i) % 3 - 1) * most_tilt))
    if not has_gaps(rig.pose(tilts), 8.0) { return false }
  }

  true
}

// Whether every part is at least `gap` from the other parts and from the edges of its space.
pub fn has_gaps(pose: Pose, gap: F64) -> Bool {
  reach = room.cup_radius + gap
  for i, cup in pose.cups {
    if not is_in_bounds(cup.mouth, reach) { return false }
    if pose.cups[..i].any(other => other.mouth.distance_to(cup.mouth) < reach + room.cup_radius) {
      return false
    }

    if pose.beams.any(beam => distance(beam, cup.mouth) < reach) { return false }
  }

  for i, beam in pose.beams {
    if min(beam.left.y, beam.right.y) < gap { return false }
    if pose.beams[..i].any(upper => not hangs_under(beam, upper, 2.0 * gap)) { return false }
  }

  true
}

fn is_in_bounds(mouth: Vector, reach: F64) -> Bool {
  reach <= mouth.x <= room.width - reach
    and mouth.y + reach <= room.throwing_line - room.weight_radius
}

fn distance(beam: Beam, point: Vector) -> F64 {
  point.nearest_between(beam.left, beam.right).distance_to(point)
}

// Whether `beam` is at least `gap` below `upper`, wherever one is over the other.
fn hangs_under(beam: Beam, upper: Beam, gap: F64) -> Bool {
  (from, to) = (max(beam.left.x, upper.left.x), min(beam.right.x, upper.right.x))
  from > to or [from, to].all(x => height_at(beam, x) - height_at(upper, x) >= gap)
}

fn height_at(beam: Beam, x: F64) -> F64 {
  beam.left.toward(beam.right, (x - beam.left.x) / (beam.right.x - beam.left.x)).y
}
