import ./game { spare_throws }
import ./gallery { straight_exhibits }
import ./mobile { with_load }

// Every way to have some of these weights in the cups.
pub fn positions(answer: [Int]) -> List<List<Int>> {
  var found = [List.filled(answer.size, 0)].list()
  for weight in answer {
    for loads in copy found {
      for cup, load in loads {
        if load == 0 { found.push(with_load(loads, cup, weight)) }
      }
    }
  }

  found
}

// Each cup that doesn't hold its own weight takes a throw.
fn throws_needed(loads: [Int], answer: [Int]) -> Int {
  answer.count(weight => loads.find(weight) != answer.find(weight))
}

// The warning mustn't give away which weights are wrong. So it goes by the luckiest game that's
// still on, and has as many cups full.
test "the player is told of too few throws just when no such game could be finished" {
  mobile = straight_exhibits[each(0, 1, 4)].rig.mobile
  (answer, all) = (mobile.answer, positions(mobile.answer))
  unsolved = all.filter(loads => loads != answer)
  for loads in unsolved {
    empty = loads.count(load => load == 0)
    alike = unsolved.filter(other => other.count(load => load == 0) == empty)
    for misses in 0..spare_throws + empty {
      var game = Game(mobile, answer.size)
      for _ in 0..misses { expect game.throw(answer[0], :missed) }
      for cup, load in loads {
        if load != 0 { expect game.throw(load, :caught(cup)) }
      }

      is_warned = trouble(game, loads.map(_ => false)) == "Too few throws are left to finish."
      expect is_warned == alike.all(other => throws_needed(other, answer) > game.throws_left)
    }
  }
}
