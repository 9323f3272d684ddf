// Finds the way to win in the fewest throws, where a weight may go into any open cup and be tipped
// out again. That's how hints are given on a mobile that needs a counterweight.
import ./hint { Move, Toss }
import ./mobile { with_load }
import ./rig { Rig }
import ./shelter { clear_lob, flight_of }
import ./vector { Vector }

part proofs/shortest

spec fn is_caught(rig: Rig, loads: [Int], peak: Vector, cup: Size) -> Bool {
  flight_of(rig, loads, peak).landing == :caught(cup)
}

// Whether a move can be made. A toss takes a weight from the tray to an open cup, which catches it.
spec fn is_playable(move: Move, rig: Rig, loads: [Int]) -> Bool {
  match move {
    :toss(toss) => {
      rig.mobile.answer.has(toss.weight)
        and not loads.has(toss.weight)
        and loads.get(toss.cup) == 0
        and clear_lob(rig, loads, toss.cup) is not none
        and is_caught(rig, loads, toss.peak, toss.cup)
    }
    :tip_out(cup) => cup < loads.size and loads[cup] != 0
  }
}

spec fn after(move: Move, loads: [Int]) -> [Int] {
  match move {
    :toss(toss) => loads.with_item_at(toss.cup, toss.weight)
    :tip_out(cup) => loads.with_item_at(cup, 0)
  }
}

// Whether these moves can all be made, and leave the answer in the cups.
spec fn wins(way: [Move], rig: Rig, loads: [Int]) -> Bool {
  move = way.first() else return loads == rig.mobile.answer
  is_playable(move, rig, loads) and wins(way[1..], rig, after(move, loads))
}

spec fn throws_in(way: [Move]) -> Int { way.count(move => move is :toss(_)) }

// Whether these moves win, and no others do in fewer throws.
pub spec fn is_shortest(way: [Move], rig: Rig, loads: [Int]) -> Bool {
  wins(way, rig, loads) and not can_win(rig, loads, throws_in(way) - 1)
}

spec fn can_win(rig: Rig, loads: [Int], throws: Int) -> Bool {
  any way: List<Move> { wins(way, rig, loads) and throws_in(way) <= throws }
}

// Whether `found` is a way to win within so many throws, or is none because there's no such way.
spec fn settles(found: List<Move>?, rig: Rig, loads: [Int], throws: Int) -> Bool {
  way = found else return not can_win(rig, loads, throws)
  wins(way, rig, loads) and throws_in(way) <= throws
}

// The moves that win from `loads` in the fewest throws. It's none if that's more than
// `most_throws`.
pub fn find_way(rig: Rig, loads: [Int], most_throws: Int) -> List<Move>? {
  require loads.size == rig.mobile.answer.size
  claim (result is not none) == can_win(rig, loads, most_throws)
  claim if result is some(way) { is_shortest(way, rig, loads) }
  claim if result is some(way) and way.first() is some(move) { is_playable(move, rig, loads) }

  var search = Search { rig }
  search.shortest(loads, most_throws)
}

// What has been worked out so far. `ways` is by a position and the most throws that may be made.
type Search {
  rig: Rig,
  ways: Map<(List<Int>, Int), List<Move>?> = Map(),
  lobs: Map<(List<Int>, Size), Vector?> = Map(),
}
  claim every key, found in @ways { settles(found, @rig, key.0, key.1) }
  claim every key, peak in @lobs { identical(peak, clear_lob(@rig, key.0, key.1)) }
  claim every key, found in @lobs {
    if found is some(peak) { is_caught(@rig, key.0, peak, key.1) }
  }
  claim every method { identical(@rig, old @rig) }

fn Search.shortest(edit self, loads: [Int], most_throws: Int) -> List<Move>? {
  require loads.size == @rig.mobile.answer.size
  claim settles(result, @rig, loads, most_throws)
  claim if result is some(way) { not can_win(@rig, loads, throws_in(way) - 1) }

  for throws in 0..=most_throws {
    // So the first way that's found is a shortest one.
    invariant not can_win(@rig, loads, throws - 1)

    if @way_within(loads, throws) is some(way) { return way }
  }

  none
}

fn Search.way_within(edit self, loads: [Int], throws: Int) -> List<Move>? {
  require loads.size == @rig.mobile.answer.size
  claim settles(result, @rig, loads, throws)

  proof each_unfinished_cup_takes_a_throw(@rig, loads)
  if throws < unfinished_cups(loads, @rig.mobile.answer) { return none }
  if loads == @rig.mobile.answer { return [] }
  key = (loads.list(), throws)
  if @ways.get(key) is some(known) { return known }
  way = @try_each_move(loads, throws)
  @ways[key] = way
  way
}

// The moves are tried in the order that hints prefer: a throw before a tip-out, then the earliest
// cup, then the lightest weight. So with no throw to spare, each move of the way that's found is
// the one that a hint would give there.
fn Search.try_each_move(edit self, loads: [Int], throws: Int) -> List<Move>? {
  require loads.size == @rig.mobile.answer.size and loads != @rig.mobile.answer
  claim settles(result, @rig, loads, throws)

  for cup, load in loads {
    invariant identical(@rig, old @rig)
    invariant every earlier in 0..cup { no_catch_wins(@rig, loads, earlier, throws) }

    if load == 0 and @try_each_weight(loads, cup, throws) is some(way) { return way }
  }

  for cup, load in loads {
    invariant identical(@rig, old @rig)
    invariant every earlier in 0..cup { no_tip_out_wins(@rig, loads, earlier, throws) }

    if load == 0 { continue }
    rest = @way_within(with_load(loads, cup, 0), throws) else continue
    return [Move.tip_out(cup)] + rest
  }

  proof a_win_needs_a_first_move(@rig, loads, throws)
  none
}

fn Search.try_each_weight(edit self, loads: [Int], cup: Size, throws: Int) -> List<Move>? {
  require loads.size == @rig.mobile.answer.size and loads.get(cup) == 0
  claim if result is none {
    no_catch_wins(@rig, loads, cup, throws)
  } else {
    settles(result, @rig, loads, throws)
  }

  weights = @rig.mobile.weights()
  for i, weight in weights {
    invariant identical(@rig, old @rig)
    invariant every tried in weights[..i] {
      loads.has(tried) or not can_win(@rig, loads.with_item_at(cup, tried), throws - 1)
    }

    if loads.has(weight) { continue }

    // Finding a lob is what takes the time, so that waits until the catch is known to be of use.
    rest = @way_within(with_load(loads, cup, weight), throws - 1) else continue
    peak = try @lob(loads, cup)
    toss = Toss { weight, cup, peak, is_for_now: rest.has(:tip_out(cup)) }
    return [Move.toss(toss)] + rest
  }

  none
}

// How many cups don't hold their own weight.
fn unfinished_cups(loads: [Int], answer: [Int]) -> Int {
  require loads.size == answer.size
  claim result == differences(loads, answer)

  var count = 0
  for cup, load in loads {
    if load != answer[cup] { count += 1 }
  }

  count
}

fn Search.lob(edit self, loads: [Int], cup: Size) -> Vector? {
  claim identical(result, clear_lob(@rig, loads, cup))
  claim if result is some(peak) { is_caught(@rig, loads, peak, cup) }

  key = (loads.list(), cup)
  if @lobs.get(key) is some(known) { return known }
  peak = clear_lob(@rig, loads, cup)
  @lobs[key] = peak
  peak
}
