import ./gallery { exhibits }
import ./helpers { at_nothing, into_a, then_into_b }

test "a throw is charged when it lands, and only then" {
  var attempt = Attempt(exhibits[0])
  attempt.pick(6)
  expect attempt.launch(into_a)?.landing == :caught(0) and attempt.game.throws_left == 8
  expect attempt.land() == Throw { weight: 6, landing: :caught(0) }
  expect attempt.land() is none
  expect attempt.game.loads == [6, 0] and attempt.game.throws_left == 7
}

test "with every weight in a cup, there's nothing to throw" {
  var attempt = Attempt(exhibits[0])
  attempt.pick(6)
  for peak in [into_a, then_into_b] {
    expect attempt.launch(peak) is not none and attempt.land() is not none
  }

  expect attempt.is_ready() and attempt.launch(at_nothing) is none
  expect attempt.tip_out(1) == 3 and attempt.launch(at_nothing) is not none
}
