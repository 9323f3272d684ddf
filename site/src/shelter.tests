import ./rig { three_cup_rig }

// With shorter cords, A and B hang close under their arm.
pub fn tight_rig() -> Rig {
  Rig { ..three_cup_rig(), cup_cords: [80.0, 90.0, 140.0], thrower_x: 300.0 }
}

test "a catch changes which cups are sheltered" {
  expect sheltered_cups(tight_rig(), [0, 0, 0]) == [false, true, false]
  expect sheltered_cups(tight_rig(), [1, 0, 0]) == [false, true, true]
  expect sheltered_cups(tight_rig(), [0, 0, 6]) == [true, true, false]
}

test "a full cup has no lob, and doesn't count as sheltered" {
  expect clear_lob(three_cup_rig(), [0, 0, 6], 2) is none
  expect not is_sheltered(three_cup_rig(), [0, 0, 6], 2)
}

test "a clear lob is caught when it's really thrown, even a little off" {
  rig = Rig { ..three_cup_rig(), thrower_x: F64(each(150, 480, 800)) }
  loads = [each(0, 1), each(0, 2), each(0, 6)]
  course = Course(rig.origin(), rig.at_rest(loads), loads)
  for cup in 0..3 {
    peak = clear_lob(rig, loads, cup) else continue
    expect course.throw(peak).knocks.is_empty()
    for (x, y) in [(0.0, 0.0), (6.0, 0.0), (-6.0, 0.0), (0.0, 6.0), (0.0, -6.0)] {
      expect course.throw(peak + Vector { x, y }).landing == :caught(cup)
    }
  }
}
