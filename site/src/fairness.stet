// The workshop proposes mobiles, and this decides which of them are fit to play.
import ./clearance { swings_freely }
import ./rig { Rig }
import ./route { find_route }
import ./workshop { CupCount, draft }

// A fair puzzle has room to swing, and an order in which its answer can be thrown. There's no need
// to look for a second answer, since `mobile.only_the_answer_balances` proves that there's none.
pub fn is_fair(rig: Rig) -> Bool {
  swings_freely(rig) and find_route(rig, List.filled(rig.mobile.cup_count(), 0)) is not none
}

pub fn fair_draft(cups: CupCount, seed: Int) -> Rig? {
  rig = try draft(cups, seed)
  if is_fair(rig) { rig } else { none }
}
