import ./mobile { three_cups }

// Throws each weight into the next cup.
fn filled_with(weights: [Int]) -> Game {
  var game = Game(three_cups(), 3)
  for cup, weight in weights { expect game.throw(weight, :caught(cup)) }
  game
}

test "an empty mobile is level, but isn't won" {
  game = Game(three_cups(), 3)
  expect game.mobile.is_level(game.loads) and game.outcome() == :playing
  expect game.tray == [1, 2, 6] and game.throws_left == 9
}

test "a full mobile is won only if it's level" {
  expect filled_with([1, 2, 6]).outcome() == :won
  expect filled_with([2, 1, 6]).outcome() == :playing
}

test "a weight can't be thrown twice, or into a full cup" {
  var game = filled_with([1])
  expect not game.throw(1, :caught(1))
  expect not game.throw(2, :caught(0))
  expect game.throws_left == 8
}

test "the last throw can still win" {
  var game = filled_with([1, 2])
  for _ in 0..6 { expect game.throw(6, :missed) }
  expect game.throws_left_beyond_tray() == 0
  expect game.throw(6, :caught(2))
  expect game.outcome() == :won and game.throws_made() == 9
}

test "nothing moves once the throws have run out" {
  var game = filled_with([1, 2])
  for _ in 0..7 { expect game.throw(6, :missed) }
  expect game.outcome() == :lost and game.stars() == 0
  expect not game.throw(6, :caught(2)) and not game.tip_out(0)
}

test "a hint and a wasted throw each cost a star" {
  is_hinted = each(false, true)
  is_wasteful = each(false, true)
  var game = filled_with([1, 2])
  if is_hinted { game.note_hint() }
  if is_wasteful { expect game.tip_out(0) and game.throw(1, :caught(0)) }
  expect game.throw(6, :caught(2))
  expect game.stars() == 3 - [is_hinted, is_wasteful].count(it => it)
}

test "a par above the number of cups gives more throws, and only those beyond it are wasted" {
  var game = Game(three_cups(), 4)
  expect game.throws_left == 10
  misses = each(0, 1, 6)
  for _ in 0..misses { expect game.throw(6, :missed) }
  expect game.throw(6, :caught(0)) and game.tip_out(0)
  for cup, weight in [1, 2, 6] { expect game.throw(weight, :caught(cup)) }
  expect (game.throws_made(), game.throws_beyond_par()) == (4 + misses, misses)
  expect game.stars() == if misses == 0 { 3 } else { 2 }
}

test "a game is resumed with its cups, its throws and its hint, and the other weights in the tray" {
  (throws_left, was_hinted) = (each(1, 8), each(false, true))
  game = Game.resume(three_cups(), 3, [0, 6, 0], throws_left, was_hinted) else panic("that fits")
  expect game.loads == [0, 6, 0] and game.tray == [1, 2]
  expect (game.throws_left, game.was_hinted) == (throws_left, was_hinted)
}

test "a game isn't resumed with weights that don't fit its mobile" {
  misfits: List<List<Int>> = [[], [0, 0], [0, 0, 0, 0], [9, 0, 0], [-1, 0, 0], [2, 0, 2]]
  for loads in misfits { expect Game.resume(three_cups(), 3, loads, 4, false) is none }
}

// Of the nine throws, each full cup has taken one.
test "a game isn't resumed with throws that it couldn't have left" {
  throws_left = each(Int.min_value(), -1, 8, 9, 10, Int.max_value())
  expect Game.resume(three_cups(), 3, [1, 2, 0], throws_left, false) is none
}
