// Finds a straight order, which throws each weight once and into its own cup, and from that, a
// hint.
import ./hint { Hint, Toss }
import ./mobile { with_load }
import ./rig { Rig }
import ./shelter { clear_lob, flight_of }

// Whether a toss takes a weight to its own cup, and that cup is empty and really catches it.
pub spec fn is_right(toss: Toss, rig: Rig, loads: [Int]) -> Bool {
  rig.mobile.answer.get(toss.cup) == toss.weight
    and loads.get(toss.cup) == 0
    and flight_of(rig, loads, toss.peak).landing == :caught(toss.cup)
}

// Clear lobs that put the rest of the answer into the empty cups, in order. It's none if every
// order runs into a sheltered cup.
pub fn find_route(rig: Rig, loads: [Int]) -> List<Toss>? {
  claim if result is some(route) and route.first() is some(toss) { is_right(toss, rig, loads) }

  var dead_ends = Set<List<Int>>()
  search(rig, loads, edit dead_ends)
}

fn search(rig: Rig, loads: [Int], edit dead_ends: Set<List<Int>>) -> List<Toss>? {
  claim if result is some(route) and route.first() is some(toss) { is_right(toss, rig, loads) }

  if not loads.has(0) { return [] }
  if dead_ends.has(loads) { return none }
  for cup, weight in rig.mobile.answer {
    peak = clear_lob(rig, loads, cup) else continue
    rest = search(rig, with_load(loads, cup, weight), edit dead_ends) else continue
    return [Toss { weight, cup, peak }] + rest
  }

  dead_ends.add(loads)
  none
}

pub spec fn is_misplaced(rig: Rig, loads: [Int], cup: Int) -> Bool {
  loads.get(cup) is some(load) and load != 0 and rig.mobile.answer.get(cup) != load
}

// The next step toward the answer, for a mobile that needs no counterweight. It would call a
// counterweight a mistake, so shortest.stet has the hints for those. It's none if the answer is in
// place, or there's no straight order at all.
pub fn straight_hint(rig: Rig, loads: [Int]) -> Hint? {
  // A hint never sends a weight to the wrong cup.
  claim if result is some(hint) and hint.move is :toss(toss) {
    is_right(toss, rig, loads) and not loads.has(toss.weight)
  }

  // It always says why a cup has to be emptied, and never says that a right cup is wrong.
  claim if result is some(hint) and hint.move is :tip_out(cup) {
    (hint.mistake == :wrong_cup and is_misplaced(rig, loads, cup))
      or (hint.mistake == :too_soon and cup < loads.size and loads[cup] != 0)
  }

  // A weight in the wrong cup is pointed out before anything else.
  claim (result?.mistake == :wrong_cup)
    == any cup in 0..loads.size { is_misplaced(rig, loads, cup) }

  for cup, load in loads {
    if load != 0 and load != rig.mobile.answer[cup] {
      return Hint { move: :tip_out(cup), mistake: :wrong_cup }
    }
  }

  if find_route(rig, loads) is some(route) { return Hint { move: :toss(try route.first()) } }
  Hint { move: :tip_out(try cup_to_empty(rig, loads)), mistake: :too_soon }
}

// One of the fewest cups that have to be emptied for there to be a route again.
fn cup_to_empty(rig: Rig, loads: [Int]) -> Size? {
  var dead_ends = Set<List<Int>>()
  for emptied in sets_of_full_cups(loads).sorted_by(cups => cups.size) {
    kept = List.filled_by(loads.size, cup => if emptied.has(cup) { 0 } else { loads[cup] })
    if search(rig, kept, edit dead_ends) is not none { return emptied.first() }
  }

  none
}

fn sets_of_full_cups(loads: [Int]) -> List<List<Size>> {
  claim every cups in result {
    every cup in cups { cup < loads.size and loads[cup] != 0 }
  }

  var sets: List<List<Size>> = [[]]
  for cup, load in loads {
    if load != 0 { sets.append(sets.map(cups => cups + [cup])) }
  }

  sets
}
