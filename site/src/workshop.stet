// Makes mobiles at random. A draft always balances, but may not make a good puzzle.
import random { Rng }
import ./mobile { Distance, Mobile, Weight, most_tilt }
import ./rig { Rig }
import ./room

pub const most_cups = 7
pub type CupCount = Int where 2 <= it <= most_cups

// The cups are kept this far from the walls.
const margin = 75.0
const narrowest_notch = 26.0
const widest_notch = 70.0
const shortest_cord = 90.0
const longest_cord = 270.0
const lowest_mouth = room.throwing_line - 65.0

// The same seed always gives the same draft. It's none if no arms suit the weights that were drawn.
pub fn draft(cups: CupCount, seed: Int) -> Rig? {
  var rng = random.new(seed)
  weights = rng.sample<Weight>([1, 2, 3, 4, 5, 6, 7, 8, 9], cups)
  hang(try assemble(weights, edit rng), edit rng)
}

// Builds a mobile from the bottom up, with these weights in its cups from left to right.
fn assemble(weights: [Weight], edit rng: Rng) -> Mobile? {
  if weights.size == 1 { return Mobile.cup(weights[0]) }

  // A split near the middle keeps the mobile from trailing on the floor.
  fewest = max(1, (weights.size + 1) / 3)
  middle = rng.between(fewest, weights.size - fewest)
  left = try assemble(weights[..middle], edit rng)
  right = try assemble(weights[middle..], edit rng)
  joins = distances.filter_map(distance => Mobile.join(left, distance, right))
  joins.first_where(joined => is_spread_out(joined))
}

const distances: List<Distance> = [1, 2, 3, 4, 5, 6, 7, 8, 9]

// Whether the cups hang in order from left to right, with room between them.
fn is_spread_out(mobile: Mobile) -> Bool {
  offsets = cup_offsets(mobile)
  for i in 1..offsets.size {
    if offsets[i] - offsets[i - 1] < 3 { return false }
  }

  true
}

// How many notches to the right of the ceiling's hook each cup hangs, when the mobile is level.
fn cup_offsets(mobile: Mobile) -> List<Int> {
  var offsets = List.filled(mobile.cup_count(), 0)
  for arm in mobile.arms {
    offsets[arm.middle] = offsets[arm.first] + arm.right
    offsets[arm.first] -= arm.left
  }

  offsets
}

// Fits a mobile to the room's width, and picks its cords and the place to throw from.
fn hang(mobile: Mobile, edit rng: Rng) -> Rig? {
  offsets = cup_offsets(mobile)
  (leftmost, rightmost) = (F64(offsets[0]), F64(offsets[offsets.size - 1]))
  notch = min(widest_notch, (room.width - 2.0 * margin) / (rightmost - leftmost))
  if notch < narrowest_notch { return none }

  // As in `Rig.pose`, a branch is known by its first cup. This is the lowest that its hook can go.
  var depths = List.filled(mobile.cup_count(), 0.0)
  var arm_cords = List<F64>()
  dip = notch * F64(most_tilt).to_radians().sin()
  for arm in mobile.arms {
    cord = between(30.0, 60.0, edit rng) + 1.2 * dip * F64(max(arm.left, arm.right))
    arm_cords.push(cord)
    depths[arm.middle] = depths[arm.first] + cord + dip * F64(arm.right)
    depths[arm.first] += cord + dip * F64(arm.left)
  }

  var cup_cords = List<F64>()
  for depth in depths {
    longest = min(longest_cord, lowest_mouth - depth)
    if longest < shortest_cord { return none }
    cup_cords.push(between(max(shortest_cord, longest - 130.0), longest, edit rng))
  }

  hook_x = (room.width - notch * (leftmost + rightmost)) / 2.0
  Rig {
    mobile,
    notch,
    arm_cords,
    cup_cords,
    hook_x,
    thrower_x: between(90.0, room.width - 90.0, edit rng),
  }
}

fn between(low: F64, high: F64, edit rng: Rng) -> F64 { low + (high - low) * rng.float() }
