// A and B share an arm, 2 and 1 notches out. That arm hangs 4 notches out, opposite C at 2.
pub fn three_cups() -> Mobile {
  pair = Mobile.join(Mobile.cup(1), 2, Mobile.cup(2)) else panic("1 × 2 is 2 × 1")
  Mobile.join(pair, 4, Mobile.cup(6)) else panic("3 × 4 is 6 × 2")
}

test "joining works out the distance that balances" {
  expect three_cups().arms == [
    Arm { first: 0, middle: 2, end: 3, left: 4, right: 2 },
    Arm { first: 0, middle: 1, end: 2, left: 2, right: 1 },
  ]
}

test "the right branch's cups are numbered after the left's" {
  mobile = Mobile.join(Mobile.cup(3), 3, three_cups()) else panic("3 × 3 is 9 × 1")
  expect mobile.answer == [3, 1, 2, 6]
  expect mobile.weights() == [1, 2, 3, 6]
  expect mobile.arms.map(arm => (arm.first, arm.middle, arm.end))
    == [(0, 1, 4), (1, 3, 4), (1, 2, 3)]
}

test "a join that would balance between notches, or past the last, is refused" {
  expect Mobile.join(Mobile.cup(3), 1, Mobile.cup(2)) is none
  expect Mobile.join(Mobile.cup(5), 2, Mobile.cup(1)) is none
}

test "a join that would give a mobile two weights alike is refused" {
  expect Mobile.join(Mobile.cup(2), 1, Mobile.cup(2)) is none
  expect Mobile.join(Mobile.cup(6), 3, three_cups()) is none
}

test "an arm feels everything that hangs below it" {
  pull = three_cups().arms[0].pull([1, 6, 2])
  expect pull == Pull { left_load: 7, right_load: 2, left: 28, right: 4 }
}

test "a level top arm isn't enough" {
  mobile = three_cups()
  expect mobile.is_level([1, 2, 6])
  expect mobile.arms[0].is_balanced([2, 1, 6]) and not mobile.is_level([2, 1, 6])
}

test "the heavier end goes down, and further for a bigger difference" {
  mobile = three_cups()
  expect mobile.tilts([0, 0, 0]) == [0.0, 0.0]
  expect mobile.tilts([0, 2, 0]) == [-15.0, 15.0]
  expect mobile.tilts([0, 2, 6]) == [5.0, 15.0]
}
