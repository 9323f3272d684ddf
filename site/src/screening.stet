// The workshop proposes mobiles, and this screens them for a daily or a surprise. One that needs a
// counterweight doesn't get through, so those in the gallery were picked by hand.
import ./clearance { swings_freely }
import ./rig { Rig }
import ./route { find_route }
import ./workshop { CupCount, draft }

// Whether it has room to swing, and a straight order in which its answer can be thrown. There's no
// need to look for a second answer, since `mobile.only_the_answer_balances` proves that there's
// none.
pub fn has_room_and_route(rig: Rig) -> Bool {
  swings_freely(rig) and find_route(rig, List.filled(rig.mobile.cup_count(), 0)) is not none
}

pub fn screened_draft(cups: CupCount, seed: Int) -> Rig? {
  rig = try draft(cups, seed)
  if has_room_and_route(rig) { rig } else { none }
}
