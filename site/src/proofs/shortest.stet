// Why the search in shortest.stet misses no way to win.
part of shortest

spec fn differences(loads: [Int], answer: [Int]) -> Int {
  range_list(0, loads.size).count(cup => loads.get(cup) != answer.get(cup))
}

proof fn each_unfinished_cup_takes_a_throw(rig: Rig, loads: [Int]) {
  claim every way: List<Move> {
    if wins(way, rig, loads) { throws_in(way) >= differences(loads, rig.mobile.answer) }
  } by {
    a_throw_finishes_one_cup_at_most(way, rig, loads)
  }
}

proof fn a_throw_finishes_one_cup_at_most(way: [Move], rig: Rig, loads: [Int]) {
  decreases way.size
  claim if wins(way, rig, loads) { throws_in(way) >= differences(loads, rig.mobile.answer) }

  if way.first() is some(move) and wins(way, rig, loads) {
    a_throw_finishes_one_cup_at_most(way[1..], rig, after(move, loads))
  }
}

spec fn no_catch_wins(rig: Rig, loads: [Int], cup: Size, throws: Int) -> Bool {
  loads.get(cup) != 0 or clear_lob(rig, loads, cup) is none or every weight in rig.mobile.answer {
    loads.has(weight) or not can_win(rig, loads.with_item_at(cup, weight), throws - 1)
  }
}

spec fn no_tip_out_wins(rig: Rig, loads: [Int], cup: Size, throws: Int) -> Bool {
  loads.get(cup) == 0 or not can_win(rig, loads.with_item_at(cup, 0), throws)
}

proof fn a_win_needs_a_first_move(rig: Rig, loads: [Int], throws: Int) {
  require loads != rig.mobile.answer
  require every cup in 0..loads.size { no_catch_wins(rig, loads, cup, throws) }
  require every cup in 0..loads.size { no_tip_out_wins(rig, loads, cup, throws) }
  claim not can_win(rig, loads, throws)

  prove every way: List<Move> { not wins(way, rig, loads) or throws_in(way) > throws } by {
    if way.first() is some(move) and wins(way, rig, loads) {
      rest = way[1..]
      prove can_win(rig, after(move, loads), throws_in(rest))
    }
  }
}
