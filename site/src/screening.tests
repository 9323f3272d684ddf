import random
import ./clearance { has_gaps }
import ./shelter { tight_rig }

fn permutations(items: [Int]) -> List<List<Int>> {
  if items.is_empty() { return [[]] }
  items.flat_map(
    first => permutations(items.filter(item => item != first)).map(rest => [first] + rest)
  )
}

test "trying every arrangement of a draft finds its answer, and no other" {
  cups = each(4, 5)
  var tried = 0
  for seed in 0..1500 {
    mobile = draft(cups, seed)?.mobile else continue
    tried += 1
    expect permutations(mobile.answer).filter(loads => mobile.is_level(loads)) == [mobile.answer]
  }

  expect tried > 0
}

test "a mobile that has no straight order is screened out" {
  expect swings_freely(tight_rig()) and not has_room_and_route(tight_rig())
  expect has_room_and_route(Rig { ..tight_rig(), thrower_x: 750.0 })
}

test "nothing clashes in a screened draft, wherever the weights land" {
  var rng = random.new(1), tried = 0
  for seed in 0..1500 {
    rig = screened_draft(5, seed) else continue
    tried += 1
    for _ in 0..200 {
      loads = rng.sample(rig.mobile.answer + [0, 0, 0, 0], 5)
      expect has_gaps(rig.at_rest(loads), 4.0)
    }
  }

  expect tried > 0
}
