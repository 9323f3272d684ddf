import ./shelter { tight_rig }

// From here, the only order that works is A, B and then C.
fn one_way_rig() -> Rig { Rig { ..tight_rig(), thrower_x: 750.0 } }

fn cups_on_route(rig: Rig, loads: [Int]) -> List<Size>? {
  find_route(rig, loads).map(route => route.map(toss => toss.cup))
}

test "a route fills each empty cup once" {
  expect cups_on_route(one_way_rig(), [0, 0, 0]) == [0, 1, 2]
  expect cups_on_route(one_way_rig(), [1, 0, 0]) == [1, 2]
  expect cups_on_route(one_way_rig(), [1, 2, 6]) == []
}

test "the right weights in the wrong order can leave no route" {
  expect find_route(one_way_rig(), [1, 0, 6]) is none
  expect find_route(tight_rig(), [0, 0, 0]) is none
}

test "a hint gives the next throw" {
  expect hint_for(one_way_rig(), [1, 0, 0]) is some(:toss(Toss { weight: 2, cup: 1, .. }))
  expect hint_for(one_way_rig(), [1, 2, 6]) is none
}

test "a hint first points out a weight that's in the wrong cup" {
  expect hint_for(one_way_rig(), [1, 6, 0]) == Hint.wrong_cup(1)
}

test "at a dead end, a hint says which cup to empty" {
  expect hint_for(one_way_rig(), [1, 0, 6]) == Hint.too_soon(2)
}
