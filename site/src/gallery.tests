import random
import ./fairness { is_fair }
import ./flight { Course }
import ./game { Game }
import ./route { find_route, hint_for, with_load }
import ./shelter { sheltered_cups }

test "every exhibit is fair, and its route wins three stars when it's really thrown" {
  rig = exhibits[each(0..exhibits.size)].rig
  expect is_fair(rig)
  var game = Game(rig.mobile)
  route = find_route(rig, game.loads) else panic("a fair mobile has a route")
  for toss in route {
    flight = Course(rig.origin(), rig.at_rest(game.loads), game.loads).throw(toss.peak)
    expect game.throw(toss.weight, flight.landing)
  }

  expect game.stars() == 3
}

// People's stars are saved by title, so a change to the workshop mustn't swap the mobiles.
test "the exhibits stay as they are" {
  answers = exhibits.map(exhibit => exhibit.rig.mobile.answer.map(weight => "{weight}").join(""))
  expect answers.join(" ") == "36 124 561 324 4831 1324 5631 36512 62831 276541 648921 1294835"
}

test "Shy Red begins sheltered, and a catch brings it out" {
  rig = exhibits[2].rig
  expect sheltered_cups(rig, [0, 0, 0]) == [true, false, false]
  expect sheltered_cups(rig, [0, 6, 1]) == [false, false, false]
}

test "After You can be spoiled by a weight that's in its right cup" {
  rig = exhibits[3].rig
  expect [[3, 0, 0], [0, 2, 0], [0, 0, 4]].any(loads => find_route(rig, loads) is none)
}

test "half of Monsoon's cups begin sheltered" {
  expect sheltered_cups(exhibits[10].rig, [0; 6]).count(it => it) == 3
}

test "from any mess, doing as the hints say reaches the answer" {
  set_time_limit(120s)
  rig = exhibits[each(0..9)].rig
  answer = rig.mobile.answer
  var rng = random.new(each(0..4))
  var loads = answer.map(weight => if rng.chance(0.6) { weight } else { 0 })
  if rng.chance(0.3) { rng.shuffle(edit loads) }
  for _ in 0..2 * answer.size {
    hint = hint_for(rig, loads) else break
    loads = match hint {
      :toss(toss) => with_load(loads, toss.cup, toss.weight)
      :wrong_cup(cup) | :too_soon(cup) => with_load(loads, cup, 0)
    }
  }

  expect loads == answer
}
