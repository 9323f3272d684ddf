// Finds an order in which the weights can be thrown, and from that, a hint.
import ./rig { Rig }
import ./shelter { clear_lob, flight_of }
import ./vector { Vector }

// A toss that's only for now is a counterweight, which is to be tipped out again.
pub data Toss { weight: Int, cup: Size, peak: Vector, is_for_now: Bool = false }

// Whether a toss takes a weight to its own cup, and that cup is empty and really catches it.
pub spec fn is_right(toss: Toss, rig: Rig, loads: [Int]) -> Bool {
  rig.mobile.answer.get(toss.cup) == toss.weight
    and loads.get(toss.cup) == 0
    and flight_of(rig, loads, toss.peak).landing == :caught(toss.cup)
}

// Clear lobs that put the rest of the answer into the empty cups, in order. It's none if every
// order runs into a sheltered cup.
pub fn find_route(rig: Rig, loads: [Int]) -> List<Toss>? {
  claim if result is some(route) and route.first() is some(toss) { is_right(toss, rig, loads) }

  var dead_ends = Set<List<Int>>()
  search(rig, loads, edit dead_ends)
}

fn search(rig: Rig, loads: [Int], edit dead_ends: Set<List<Int>>) -> List<Toss>? {
  claim if result is some(route) and route.first() is some(toss) { is_right(toss, rig, loads) }

  if not loads.has(0) { return [] }
  if dead_ends.has(loads) { return none }
  for cup, weight in rig.mobile.answer {
    peak = clear_lob(rig, loads, cup) else continue
    rest = search(rig, with_load(loads, cup, weight), edit dead_ends) else continue
    return [Toss { weight, cup, peak }] + rest
  }

  dead_ends.add(loads)
  none
}

pub fn with_load(loads: [Int], cup: Size, weight: Int) -> List<Int> {
  List.filled_by(loads.size, i => if i == cup { weight } else { loads[i] })
}

pub type Hint = toss(Toss) | wrong_cup(cup: Size) | too_soon(cup: Size) | tip_out(cup: Size)

pub spec fn is_misplaced(rig: Rig, loads: [Int], cup: Int) -> Bool {
  loads.get(cup) is some(load) and load != 0 and rig.mobile.answer.get(cup) != load
}

// The next step toward the answer. It's none if the answer is in place, or can't be thrown at all.
pub fn hint_for(rig: Rig, loads: [Int]) -> Hint? {
  // A hint never sends a weight to the wrong cup, and never says that a right cup is wrong.
  claim if result is some(:toss(toss)) { is_right(toss, rig, loads) and not loads.has(toss.weight) }
  claim if result is some(:wrong_cup(cup)) { is_misplaced(rig, loads, cup) }
  claim if result is some(:too_soon(cup)) { cup < loads.size and loads[cup] != 0 }

  // It always says why a cup has to be emptied.
  claim result is not some(:tip_out(_))

  // A weight in the wrong cup is pointed out before anything else.
  claim (result is some(:wrong_cup(_)))
    == any cup in 0..loads.size { is_misplaced(rig, loads, cup) }

  for cup, load in loads {
    if load != 0 and load != rig.mobile.answer[cup] { return :wrong_cup(cup) }
  }

  if find_route(rig, loads) is some(route) { return :toss(try route.first()) }
  :too_soon(try cup_to_empty(rig, loads))
}

// One of the fewest cups that have to be emptied for there to be a route again.
fn cup_to_empty(rig: Rig, loads: [Int]) -> Size? {
  var dead_ends = Set<List<Int>>()
  for emptied in sets_of_full_cups(loads).sorted_by(cups => cups.size) {
    kept = List.filled_by(loads.size, cup => if emptied.has(cup) { 0 } else { loads[cup] })
    if search(rig, kept, edit dead_ends) is not none { return emptied.first() }
  }

  none
}

fn sets_of_full_cups(loads: [Int]) -> List<List<Size>> {
  claim every cups in result {
    every cup in cups { cup < loads.size and loads[cup] != 0 }
  }

  var sets: List<List<Size>> = [[]]
  for cup, load in loads {
    if load != 0 { sets.append(sets.map(cups => cups + [cup])) }
  }

  sets
}
