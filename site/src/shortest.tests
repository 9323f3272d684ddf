import random
import ./gallery { counterweight_exhibits }
import ./shelter { flight_of, is_sheltered }
import ./words { positions }

// A move, as the model has it. A weight of 0 is a tip-out.
data Step { cup: Size, weight: Int }

fn Step.cost(self) -> Int {
  if @weight == 0 { 0 } else { 1 }
}

fn Step.after(self, loads: [Int]) -> List<Int> {
  var next = loads.list()
  next[@cup] = @weight
  next
}

fn legal_moves(rig: Rig, loads: [Int]) -> List<Step> {
  var moves = List<Step>()
  for cup, load in loads {
    if load != 0 {
      moves.push(Step { cup, weight: 0 })
    } else if not is_sheltered(rig, loads, cup) {
      for weight in rig.mobile.answer {
        if not loads.has(weight) { moves.push(Step { cup, weight }) }
      }
    }
  }

  moves
}

// A slow model, with every move from every position, and the fewest throws that win from each.
data Chart { moves: Map<List<Int>, List<Step>>, fewest: Map<List<Int>, Int> }

fn Chart.new(rig: Rig) -> Chart {
  moves = Map.of(positions(rig.mobile.answer), loads => (loads, legal_moves(rig, loads)))
  var fewest = Map<List<Int>, Int>()
  fewest[rig.mobile.answer] = 0
  loop {
    before = copy fewest
    for loads, choices in moves {
      for move in choices {
        throws = move.cost() + (fewest.get(move.after(loads)) else continue)
        fewest[loads] = min(throws, fewest.get(loads) else throws)
      }
    }

    if fewest == before { return Chart { moves, fewest } }
  }
}

// The best move from each position in turn, until the mobile is won.
fn Chart.way(self, start: [Int]) -> List<Step> {
  var loads = start.list(), way = List<Step>()
  while @fewest[loads] > 0 {
    best = @moves[loads].min_by(
      it => (it.cost() + @fewest[it.after(loads)], it.weight == 0, it.cup, it.weight)
    ) else panic("there's no move from {loads}")
    way.push(best)
    loads = best.after(loads)
  }

  way
}

fn step_for(move: Move) -> Step {
  match move {
    :toss(toss) => Step { cup: toss.cup, weight: toss.weight }
    :tip_out(cup) => Step { cup, weight: 0 }
  }
}

fn expect_the_best_way(rig: Rig, chart: Chart, loads: [Int], found: List<Move>?) {
  way = found else panic("there's no way from {loads}")
  best = chart.way(loads)
  expect way.map(step_for) == best
  if way.first() is some(:toss(toss)) {
    expect flight_of(rig, loads, toss.peak).landing == :caught(toss.cup)
    expect toss.is_for_now == best.has(Step { cup: toss.cup, weight: 0 })
  }
}

test "each counterweight mobile can be won in its par, and never in fewer" {
  set_time_limit(120s)
  exhibit = counterweight_exhibits[each(0..counterweight_exhibits.size)]
  empty = List.filled(exhibit.rig.mobile.cup_count(), 0)
  expect Chart(exhibit.rig).fewest[empty] == exhibit.par
  expect find_way(exhibit.rig, empty, exhibit.par) is not none
  expect find_way(exhibit.rig, empty, exhibit.par - 1) is none
}

// One search serves every position, so that no lob is looked for twice. A hint starts afresh, which
// is tried from a sample.
test "from every position on the eight, the way that's found is the model's, and its lob is caught" {
  set_time_limit(120s)
  index = each(0..counterweight_exhibits.size)
  (rig, par) = (counterweight_exhibits[index].rig, counterweight_exhibits[index].par)
  (chart, all) = (Chart(rig), positions(rig.mobile.answer))
  expect all.size == if rig.mobile.cup_count() == 4 { 209 } else { 1546 }

  var search = Search { rig }
  for loads in all {
    expect_the_best_way(rig, chart, loads, search.shortest(loads, par))
  }

  var rng = random.new(index)
  for loads in rng.sample(all, 10) {
    expect_the_best_way(rig, chart, loads, find_way(rig, loads, par))
  }
}

// A hint has to take under a second. Its time goes on looking for lobs, and most of all on
// sheltered cups, at under 1 ms each. A count of every position found these two to be the hardest.
test "a hint looks for few lobs, even from the hardest positions" {
  (index, loads) = each((6, [2, 0, 0, 4, 0]), (7, [0, 0, 0, 2, 0]))
  var search = Search { rig: counterweight_exhibits[index].rig }
  expect search.shortest(loads, counterweight_exhibits[index].par) is not none
  expect search.lobs.size <= 300 and search.lobs.count((_, peak) => peak is none) <= 170
}
