import ./rig { Pose }
import ./vector { Vector }

test "a draft has the cups that were asked for, and no two weights alike" (
  cups: CupCount,
  from: u16,
) {
  for seed in Int(from)..Int(from) + 50 {
    rig = draft(cups, seed) else continue
    expect rig.mobile.cup_count() == cups and Set.of(rig.mobile.answer).size == cups
    expect rig.mobile.is_level(rig.mobile.answer)
    expect draft(cups, seed) == rig
  }
}

test "the offsets are where the cups are drawn" (cups: CupCount, from: u16) {
  for seed in Int(from)..Int(from) + 50 {
    rig = draft(cups, seed) else continue
    pose = rig.at_rest(rig.mobile.answer)
    for i, offset in cup_offsets(rig.mobile) {
      expect pose.cups[i].mouth.x.is_near(rig.hook_x + rig.notch * F64(offset), 0.001)
    }
  }
}

// The one place from which the branch over the cups `first..end` should hang.
fn hook_of(rig: Rig, pose: Pose, first: Int, end: Int) -> Vector {
  var hooks = List<Vector>()
  if (first, end) == (0, pose.cups.size) { hooks.push(Vector { x: rig.hook_x }) }
  for i, arm in rig.mobile.arms {
    if (arm.first, arm.middle) == (first, end) { hooks.push(pose.beams[i].left) }
    if (arm.middle, arm.end) == (first, end) { hooks.push(pose.beams[i].right) }
  }

  expect hooks.size == 1
  hooks[0]
}

test "each arm and cup is drawn hanging from the end that bears its weight" (
  cups: CupCount,
  from: u16,
) {
  var rng = random.new(from)
  for seed in Int(from)..Int(from) + 500 {
    rig = draft(cups, seed) else continue
    pose = rig.at_rest(rng.sample(rig.mobile.answer + [0, 0, 0], cups))
    for i, arm in rig.mobile.arms {
      expect pose.beams[i].hook == hook_of(rig, pose, arm.first, arm.end)
    }

    for i, cup in pose.cups { expect cup.hook == hook_of(rig, pose, i, i + 1) }
  }
}

test "there are drafts of every size" {
  cups = each(2, 3, 4, 5, 6, 7)
  expect List.filled_by(2000, seed => draft(cups, seed)).any(rig => rig is not none)
}
