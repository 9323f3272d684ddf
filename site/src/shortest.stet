// Finds the way to win in the fewest throws, where a weight may go into any open cup and be tipped
// out again. That's how hints are given on a mobile that needs a counterweight.
import ./rig { Rig }
import ./route { Hint, Toss, with_load }
import ./shelter { clear_lob }
import ./vector { Vector }

// The moves that win from `loads` in the fewest throws. It's none if that's more than
// `most_throws`.
pub fn find_way(rig: Rig, loads: [Int], most_throws: Int) -> List<Hint>? {
  var search = Search { rig }
  search.shortest(loads, most_throws)
}

// What has been worked out so far. `ways` is by a position and the most throws that may be made.
type Search {
  rig: Rig,
  ways: Map<(List<Int>, Int), List<Hint>?> = Map(),
  lobs: Map<(List<Int>, Size), Vector?> = Map(),
}

fn Search.shortest(edit self, loads: [Int], most_throws: Int) -> List<Hint>? {
  for throws in 0..=most_throws {
    if @way_within(loads, throws) is some(way) { return way }
  }

  none
}

fn Search.way_within(edit self, loads: [Int], throws: Int) -> List<Hint>? {
  if throws < unfinished_cups(loads, @rig.mobile.answer) { return none }
  if loads == @rig.mobile.answer { return [] }
  key = (loads.list(), throws)
  if @ways.get(key) is some(known) { return known }
  way = @try_each_move(loads, throws)
  @ways[key] = way
  way
}

// The moves are tried in the order that hints prefer: a throw before a tip-out, then the earliest
// cup, then the lightest weight. So with no throw to spare, each move of the way that's found is
// the one that a hint would give there.
fn Search.try_each_move(edit self, loads: [Int], throws: Int) -> List<Hint>? {
  tray = @rig.mobile.weights().filter(weight => not loads.has(weight))
  for cup, load in loads {
    if load != 0 { continue }
    for weight in tray {
      // Finding a lob is what takes the time, so that waits until the catch is known to be of use.
      rest = @way_within(with_load(loads, cup, weight), throws - 1) else continue
      peak = @lob(loads, cup) else break
      toss = Toss { weight, cup, peak, is_for_now: rest.has(:tip_out(cup)) }
      return [Hint.toss(toss)] + rest
    }
  }

  for cup, load in loads {
    if load == 0 { continue }
    rest = @way_within(with_load(loads, cup, 0), throws) else continue
    return [Hint.tip_out(cup)] + rest
  }

  none
}

// Each cup that doesn't hold its own weight takes at least one more throw.
fn unfinished_cups(loads: [Int], answer: [Int]) -> Int {
  var count = 0
  for cup, load in loads {
    if load != answer[cup] { count += 1 }
  }

  count
}

fn Search.lob(edit self, loads: [Int], cup: Size) -> Vector? {
  key = (loads.list(), cup)
  if @lobs.get(key) is some(known) { return known }
  peak = clear_lob(@rig, loads, cup)
  @lobs[key] = peak
  peak
}
