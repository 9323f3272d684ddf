import ./game { Game, Landing }
import ./hint { Mistake }
import ./shelter { flight_of, tight_rig }

fn landing_of(rig: Rig, loads: [Int], toss: Toss) -> Landing {
  flight_of(rig, loads, toss.peak).landing
}

// The game that comes of really throwing each lob on the route, wherever it lands.
pub fn after_throwing_route(rig: Rig) -> Game {
  var game = Game(rig.mobile, rig.mobile.cup_count())
  route = find_route(rig, game.loads) else panic("this mobile has no route")
  for toss in route {
    expect game.throw(toss.weight, landing_of(rig, game.loads, toss))
  }

  game
}

// Does as a hint says, and checks that what it says is so.
pub fn after_hint(rig: Rig, loads: [Int], hint: Hint) -> List<Int> {
  match hint.move {
    :toss(toss) => {
      expect not loads.has(toss.weight) and landing_of(rig, loads, toss) == :caught(toss.cup)
      with_load(loads, toss.cup, toss.weight)
    }
    :tip_out(cup) => {
      is_own_cup = loads[cup] == rig.mobile.answer[cup]
      expect loads[cup] != 0
      expect hint.mistake == if is_own_cup { Mistake.too_soon } else { Mistake.wrong_cup }
      with_load(loads, cup, 0)
    }
  }
}

// From here, the only order that works is A, B and then C.
fn one_way_rig() -> Rig { Rig { ..tight_rig(), thrower_x: 750.0 } }

fn cups_on_route(rig: Rig, loads: [Int]) -> List<Size>? {
  find_route(rig, loads).map(route => route.map(toss => toss.cup))
}

test "a route fills each empty cup once" {
  expect cups_on_route(one_way_rig(), [0, 0, 0]) == [0, 1, 2]
  expect cups_on_route(one_way_rig(), [1, 0, 0]) == [1, 2]
  expect cups_on_route(one_way_rig(), [1, 2, 6]) == []
}

test "the right weights in the wrong order can leave no route" {
  expect find_route(one_way_rig(), [1, 0, 6]) is none
  expect find_route(tight_rig(), [0, 0, 0]) is none
}

test "a hint gives the next throw" {
  expect straight_hint(one_way_rig(), [1, 0, 0])?.move
    is some(:toss(Toss { weight: 2, cup: 1, .. }))
  expect straight_hint(one_way_rig(), [1, 2, 6]) is none
}

test "a hint first points out a weight that's in the wrong cup" {
  expect straight_hint(one_way_rig(), [1, 6, 0]) == Hint { move: :tip_out(1), mistake: :wrong_cup }
}

test "at a dead end, a hint says which cup to empty" {
  expect straight_hint(one_way_rig(), [1, 0, 6]) == Hint { move: :tip_out(2), mistake: :too_soon }
}
