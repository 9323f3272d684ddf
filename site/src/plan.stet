// Two aids to thinking, neither of which changes the game: pencil marks, and a forecast of a move.
import ./mobile { Arm, Mobile, Pull, is_placing, with_load }
import ./rig { Rig }
import ./shelter { is_sheltered }

// Pencils `weight` on a cup, and rubs it off any other. Doing the same again rubs it out.
pub fn toggle_mark(marks: [Int], cup: Size, weight: Int) -> List<Int> {
  claim result.size == marks.size
  claim every i, mark in marks {
    if weight > 0 {
      (result[i] == weight) == (i == cup and mark != weight)
        and if i != cup and mark != weight { result[i] == mark }
    }
  }

  // Rubbing a mark out leaves no other number in its place.
  claim every i, mark in marks {
    if mark == weight { result[i] == 0 }
  }

  List.filled_by(marks.size, i => {
    if marks[i] == weight { 0 } else if i == cup { weight } else { marks[i] }
  })
}

// Marks that fit their mobile still do after another, so they're never taken for spoiled ones.
pub proof fn marks_go_on_fitting(mobile: Mobile, marks: [Int], cup: Size, weight: Int) {
  require is_placing(mobile, marks) and mobile.answer.has(weight)
  claim is_placing(mobile, toggle_mark(marks, cup, weight))
}

// The marks that still apply, since their cup is empty and their weight isn't in another.
pub fn open_marks(marks: [Int], loads: [Int]) -> List<Int> {
  claim result.size == marks.size
  claim every i, mark in result {
    mark == 0 or (mark == marks[i] and loads.get(i) == 0 and not loads.has(mark))
  }

  // No mark that still applies goes missing.
  claim every i, mark in marks {
    if loads.get(i) == 0 and not loads.has(mark) { result[i] == mark }
  }

  List.filled_by(marks.size, i => if loads[i] == 0 and not loads.has(marks[i]) {
    marks[i]
  } else {
    0
  })
}

// An arm's sums with the pencil marks counted in. It's none unless the marks complete that arm.
pub fn penciled_pull(arm: Arm, loads: [Int], marks: [Int]) -> Pull? {
  planned = List.filled_by(loads.size, i => if loads[i] > 0 { loads[i] } else { marks[i] })
  is_completed = loads[arm.first..arm.end].has(0) and not planned[arm.first..arm.end].has(0)
  if is_completed { arm.pull(planned) } else { none }
}

// What would follow if `cup` caught `weight`, or had it tipped out. `opened` and `closed` are the
// cups whose shelter would change, but for one that has just been filled.
pub data Forecast {
  cup: Size,
  weight: Int,
  loads: List<Int>,
  opened: List<Size>,
  closed: List<Size>,
}

pub fn Forecast.is_tip_out(self) -> Bool { @loads[@cup] == 0 }

pub fn forecast(rig: Rig, loads: [Int], cup: Size, weight: Int) -> Forecast {
  claim result.cup == cup and result.weight == weight
  claim result.loads.size == loads.size
  claim every i, load in loads {
    result.loads[i] == if i == cup { weight } else { load }
  }

  compare(rig, loads, with_load(loads, cup, weight), cup, weight)
}

pub fn forecast_tip_out(rig: Rig, loads: [Int], cup: Size) -> Forecast {
  claim result.cup == cup and result.weight == loads[cup]
  claim result.loads.size == loads.size
  claim every i, load in loads {
    result.loads[i] == if i == cup { 0 } else { load }
  }

  compare(rig, loads, with_load(loads, cup, 0), cup, loads[cup])
}

fn compare(rig: Rig, before: [Int], after: [Int], cup: Size, weight: Int) -> Forecast {
  // It lists just the empty cups that would lose an umbrella, and those that would gain one.
  claim every other: Size {
    result.opened.has(other)
      == (after.get(other) == 0
        and is_sheltered(rig, before, other)
        and not is_sheltered(rig, after, other))
  }

  claim every other: Size {
    result.closed.has(other)
      == (after.get(other) == 0
        and not is_sheltered(rig, before, other)
        and is_sheltered(rig, after, other))
  }

  claim result.cup == cup and result.weight == weight and result.loads == after

  var next = Forecast { cup, weight, loads: after, opened: [], closed: [] }
  for other, load in after {
    if load != 0 { continue }
    match (is_sheltered(rig, before, other), is_sheltered(rig, after, other)) {
      (true, false) => next.opened.push(other)
      (false, true) => next.closed.push(other)
      else => {}
    }
  }

  next
}
