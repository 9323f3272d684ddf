test "a draft has the cups that were asked for, and no two weights alike" (
  cups: CupCount,
  from: u16,
) {
  for seed in Int(from)..Int(from) + 50 {
    rig = draft(cups, seed) else continue
    expect rig.mobile.cup_count() == cups and Set.of(rig.mobile.answer).size == cups
    expect rig.mobile.is_level(rig.mobile.answer)
    expect draft(cups, seed) == rig
  }
}

test "the offsets are where the cups are drawn" (cups: CupCount, from: u16) {
  for seed in Int(from)..Int(from) + 50 {
    rig = draft(cups, seed) else continue
    pose = rig.at_rest(rig.mobile.answer)
    for i, offset in cup_offsets(rig.mobile) {
      expect pose.cups[i].mouth.x.is_near(rig.hook_x + rig.notch * F64(offset), 0.001)
    }
  }
}

test "there are drafts of every size" {
  cups = each(2, 3, 4, 5, 6, 7)
  expect List.filled_by(2000, seed => draft(cups, seed)).any(rig => rig is not none)
}
