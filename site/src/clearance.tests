import ./rig { three_cup_rig }

test "a roomy mobile swings freely" { expect swings_freely(three_cup_rig()) }

test "a mobile that's clear while it's level can still clash as it swings" {
  cramped = each(
    Rig { ..three_cup_rig(), arm_cords: [40.0, 80.0] },  // The top arm hits the ceiling.
    Rig { ..three_cup_rig(), arm_cords: [100.0, 20.0] },  // One arm hits the other.
    Rig { ..three_cup_rig(), cup_cords: [380.0, 130.0, 140.0] },  // A cup sinks to the thrower.
    Rig { ..three_cup_rig(), notch: 27.5, cup_cords: [120.0, 140.0, 140.0] },  // Two cups touch.
  )
  expect has_gaps(cramped.pose([0.0, 0.0]), 8.0)
  expect not swings_freely(cramped)
}
