// The workshop proposes mobiles, and this decides which of them are fit to play.
import ./clearance { swings_freely }
import ./mobile { Mobile }
import ./rig { Rig }
import ./route { find_route }
import ./workshop { CupCount, draft }

// A fair puzzle has one answer, room to swing, and an order in which that answer can be thrown.
pub fn is_fair(rig: Rig) -> Bool {
  swings_freely(rig)
    and count_answers(rig.mobile) == 1
    and find_route(rig, List.filled(rig.mobile.cup_count(), 0)) is not none
}

pub fn fair_draft(cups: CupCount, seed: Int) -> Rig? {
  rig = try draft(cups, seed)
  if is_fair(rig) { rig } else { none }
}

fn count_answers(mobile: Mobile) -> Int { count_completions(mobile, []) }

// Counts the balanced arrangements whose first cups hold `placed`. Each arm is tested as soon as
// its last cup is filled, which rules out most arrangements early.
fn count_completions(mobile: Mobile, placed: [Int]) -> Int {
  if mobile.arms.any(arm => arm.end == placed.size and not arm.is_balanced(placed)) { return 0 }
  if placed.size == mobile.cup_count() { return 1 }
  unused = mobile.answer.filter(weight => not placed.has(weight))
  unused.sum(weight => count_completions(mobile, placed + [weight]))
}
