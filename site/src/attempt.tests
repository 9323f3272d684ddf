import ./gallery { counterweight_exhibits, straight_exhibits }
import ./helpers { at_nothing, into_a, then_into_b }
import ./hint { Toss }

test "a throw is charged when it lands, and only then" {
  var attempt = Attempt(straight_exhibits[0])
  attempt.pick(6)
  expect attempt.launch(into_a)?.landing == :caught(0) and attempt.game.throws_left == 8
  expect attempt.land() == Throw { weight: 6, landing: :caught(0) }
  expect attempt.land() is none
  expect attempt.game.loads == [6, 0] and attempt.game.throws_left == 7
}

test "with every weight in a cup, there's nothing to throw" {
  var attempt = Attempt(straight_exhibits[0])
  attempt.pick(6)
  for peak in [into_a, then_into_b] {
    expect attempt.launch(peak) is not none and attempt.land() is not none
  }

  expect attempt.is_ready() and attempt.launch(at_nothing) is none
  expect attempt.tip_out(1) == 3 and attempt.launch(at_nothing) is not none
}

test "doing as the hints say wins each counterweight mobile in its par" {
  exhibit = counterweight_exhibits[each(0..counterweight_exhibits.size)]
  var attempt = Attempt(exhibit)
  while attempt.take_hint() is some(hint) {
    expect hint.mistake is none
    match hint.move {
      :toss(toss) => {
        expect attempt.launch(toss.peak) is not none
        expect attempt.land() == Throw { weight: toss.weight, landing: :caught(toss.cup) }
      }
      :tip_out(cup) => expect attempt.tip_out(cup) is not none
    }
  }

  expect attempt.game.throws_made() == exhibit.par and attempt.game.stars() == 2
}

test "there's still a hint when too few throws are left to follow it" {
  var attempt = Attempt(counterweight_exhibits[0])
  for _ in 0..10 {
    expect attempt.launch(at_nothing)?.landing == :missed and attempt.land() is not none
  }

  expect attempt.take_hint()?.move is some(:toss(Toss { weight: 2, cup: 2, is_for_now: true, .. }))
}
