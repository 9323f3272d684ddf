import ./mobile { three_cups }

pub fn three_cup_rig() -> Rig {
  Rig {
    mobile: three_cups(),
    notch: 50.0,
    arm_cords: [100.0, 80.0],
    cup_cords: [120.0, 130.0, 140.0],
    hook_x: 500.0,
    thrower_x: 480.0,
  }
}

fn mouths(pose: Pose) -> List<(F64, F64)> {
  pose.cups.map(cup => (cup.mouth.x.round(), cup.mouth.y.round()))
}

test "a level mobile hangs its cups by their distances and cords" {
  pose = three_cup_rig().at_rest([1, 2, 6])
  expect mouths(pose) == [(200.0, 300.0), (350.0, 310.0), (600.0, 240.0)]
}

// The sine of 15° is 0.259, and its cosine is 0.966.
test "a catch lowers its own cup and lifts the whole of the other branch" {
  pose = three_cup_rig().at_rest([0, 0, 6])
  expect mouths(pose) == [(207.0, 248.0), (357.0, 258.0), (597.0, 266.0)]
}

test "half a turn swaps an arm's ends" {
  pose = three_cup_rig().pose([0.0, 0.0], turns: [0.0, 180.0])
  expect mouths(pose) == [(400.0, 300.0), (250.0, 310.0), (600.0, 240.0)]
}

// Everything about a rig, for the tests that pin one. "AB 4:3 C" is an arm that has A and B four
// notches to the left, and C three to the right.
pub fn blueprint(rig: Rig) -> Text {
  letters = "ABCDEFG"
  arms = rig.mobile.arms.map(
    arm => "{letters[arm.first..arm.middle]} {arm.left}:{arm.right} {letters[arm.middle..arm.end]}"
  )
  [
    "answer {rig.mobile.answer.map(weight => "{weight}").join(" ")}, arms {arms.join(", ")}",
    "cords {lengths(rig.arm_cords)} and {lengths(rig.cup_cords)}",
    "notch {rig.notch.to_fixed(1)}, hook {rig.hook_x.to_fixed(1)}, seal {rig.thrower_x.to_fixed(1)}",
  ].join("\n")
}

fn lengths(cords: [F64]) -> Text { cords.map(cord => cord.to_fixed(1)).join(" ") }
