// One attempt at one mobile: where each weight is, and how many throws are left.
import ./mobile { Mobile, balances, is_placing, only_the_answer_balances }

// The player gets the mobile's par, and this many throws more.
pub const spare_throws = 6

pub type Landing = caught(cup: Size) | missed
pub data Throw { weight: Int, landing: Landing }
pub type Outcome = playing | won | lost

// `loads` has the weight in each cup, and 0 for an empty one. A weight stays in `tray` until its
// throw has landed. `par` is the fewest throws that can win, as the mobile is hung.
pub type Game {
  pub readonly mobile: Mobile,
  pub readonly par: Int,
  pub readonly loads: List<Int>,
  pub readonly tray: List<Int>,
  pub readonly throws_left: Int,
  pub readonly was_hinted: Bool,
}
  claim @loads.size == @mobile.answer.size
  claim every load in @loads { load >= 0 }
  claim every weight in @tray { weight > 0 }
  claim @par >= @loads.size
  claim 0 <= @throws_left <= @par + spare_throws
  // No weight is ever lost or copied.
  claim every weight: Int {
    weight == 0 or copies(@tray, weight) + copies(@loads, weight) == copies(@mobile.answer, weight)
  }
  // There's an empty cup for each weight in the tray, so an empty tray means a full mobile.
  claim @tray.size == copies(@loads, 0)
  // Each weight that's in a cup took a throw to get there.
  claim @par + spare_throws - @throws_left >= @loads.size - @tray.size
  // No move gives a throw back, makes up for one that was wasted, or forgets a hint.
  claim every method {
    @mobile == old @mobile
      and @par == old @par
      and @throws_left <= old @throws_left
      and @throws_left - @tray.size <= old @throws_left - (old @tray).size
      and (@was_hinted or not old @was_hinted)
  }

spec fn copies(weights: [Int], weight: Int) -> Int { weights.count(other => other == weight) }

pub fn Game.new(mobile: Mobile, par: Int) -> Game {
  require par >= mobile.answer.size
  claim result.mobile == mobile and is_permutation(result.tray, mobile.answer)
  claim result.par == par and result.throws_left == par + spare_throws
  claim not result.was_hinted and every load in result.loads { load == 0 }

  Game {
    mobile,
    par,
    loads: List.filled(mobile.cup_count(), 0),
    tray: mobile.weights(),
    throws_left: par + spare_throws,
    was_hinted: false,
  }
}

// Whether a game could stand like this. Each weight that's in a cup took a throw to get there.
pub spec fn is_position(mobile: Mobile, par: Int, loads: [Int], throws_left: Int) -> Bool {
  is_placing(mobile, loads)
    and 0 <= throws_left <= par + spare_throws - loads.count(load => load != 0)
}

// A game that's partway through. It's none if these weights or throws don't fit the mobile.
pub fn Game.resume(
  mobile: Mobile,
  par: Int,
  loads: [Int],
  throws_left: Int,
  was_hinted: Bool,
) -> Game? {
  require par >= mobile.answer.size
  claim (result is not none) == is_position(mobile, par, loads, throws_left)
  claim if result is some(game) {
    identical(game.mobile, mobile)
      and game.par == par
      and game.loads == loads
      and game.throws_left == throws_left
      and game.was_hinted == was_hinted
  }

  if loads.size != mobile.cup_count() { return none }
  var game = Game(mobile, par)
  for cup, weight in loads {
    invariant every i, load in game.loads {
      load == if i < cup { loads[i] } else { 0 }
    }

    invariant game.throws_left == par + spare_throws - loads[..cup].count(load => load != 0)

    // If the loads fit, this weight is in no cup yet, so it's still in the tray.
    prove if weight != 0 and is_position(mobile, par, loads, throws_left) {
      game.allows(Throw { weight, landing: :caught(cup) })
    } by {
      prove copies(game.loads, weight) == 0
      prove copies(mobile.answer, weight) >= 1
    }

    if weight != 0 and not game.throw(weight, :caught(cup)) { return none }
  }

  proof each_game_is_a_position(game)
  if not (0 <= throws_left <= game.throws_left) { return none }
  Game { ..game, throws_left, was_hinted }
}

pub fn Game.outcome(self) -> Outcome {
  // An empty mobile hangs level too, but that's no win.
  spec is_full = every load in @loads { load > 0 }
  spec is_level = every arm in @mobile.arms { balances(arm, @loads) }
  claim (result == :won) == (is_full and is_level)
  claim (result == :lost) == (@throws_left == 0 and not (is_full and is_level))

  if @tray.is_empty() and @mobile.is_level(@loads) { return :won }
  if @throws_left == 0 { :lost } else { :playing }
}

pub spec fn Game.allows(self, throw: Throw) -> Bool {
  has_room = if throw.landing is :caught(cup) { @loads.get(cup) == 0 } else { true }
  @throws_left > 0 and @tray.has(throw.weight) and has_room
}

// Whether this is what `throw` makes of the game `earlier`. A miss costs its throw and nothing
// else, and a catch also fills that cup and no other.
pub spec fn Game.follows(self, earlier: Game, throw: Throw) -> Bool {
  @throws_left == earlier.throws_left - 1
    and @mobile == earlier.mobile
    and @was_hinted == earlier.was_hinted
    and match throw.landing {
      :missed => @tray == earlier.tray and @loads == earlier.loads
      :caught(cup) => every i in 0..@loads.size {
        @loads[i] == if i == cup { throw.weight } else { earlier.loads[i] }
      }
    }
}

// Records a throw. It's refused, at no cost, if it couldn't have happened.
pub fn Game.throw(edit self, weight: Int, landing: Landing) -> Bool {
  claim result == old @allows(Throw { weight, landing })
  claim if result {
    @follows(old self, Throw { weight, landing })
  } else {
    identical(self, old self)
  }

  if @throws_left == 0 { return false }
  slot = @tray.find(weight) else return false
  if landing is :caught(cup) {
    if @loads.get(cup) != 0 { return false }
    @loads[cup] = weight
    @tray.remove(slot)
  }

  @throws_left -= 1
  true
}

// Empties a cup into the tray. That's free, but the weight then has to be thrown again.
pub fn Game.tip_out(edit self, cup: Size) -> Bool {
  claim result == (old @outcome() == :playing and cup < @loads.size and (old @loads)[cup] > 0)
  claim if not result { identical(self, old self) }
  claim @throws_left == old @throws_left
  claim @mobile == old @mobile and @was_hinted == old @was_hinted
  claim if result {
    every i in 0..@loads.size {
      @loads[i] == if i == cup { 0 } else { (old @loads)[i] }
    }
  }

  weight = @loads.get(cup) else return false
  if weight == 0 or @outcome() != :playing { return false }
  @loads[cup] = 0
  @tray.push(weight)
  true
}

pub fn Game.note_hint(edit self) {
  claim identical(self, Game { ..old self, was_hinted: true })

  @was_hinted = true
}

// How many throws would be left if each weight in the tray took just one. It's negative once there
// are too few to empty the tray.
pub fn Game.throws_left_beyond_tray(self) -> Int { @throws_left - @tray.size }

// How many more throws the player can see that a win needs, though it may take more. A full mobile
// that isn't level has a weight in the wrong cup, and so another in that one's.
pub fn Game.throws_plainly_needed(self) -> Int {
  if @tray.is_empty() and @outcome() != :won { 2 } else { @tray.size }
}

pub fn Game.throws_made(self) -> Int { @par + spare_throws - @throws_left }

pub fn Game.throws_beyond_par(self) -> Int { @throws_made() - @par }

// The angle that each arm swings to. One that looks level really is balanced.
pub fn Game.tilts(self) -> List<F64> {
  claim result.size == @mobile.arms.size
  claim every i, arm in @mobile.arms { (result[i] == 0.0) == balances(arm, @loads) }

  // The end that goes down is the one with the larger product.
  claim every i, arm in @mobile.arms {
    (result[i] > 0.0)
      == (@loads[arm.middle..arm.end].sum() * arm.right
        > @loads[arm.first..arm.middle].sum() * arm.left)
  }

  @mobile.tilts(@loads)
}

pub type Stars = Int where 0 <= it <= 3

// One star is for winning, one for needing no hint, and one for making no throw beyond par.
pub fn Game.stars(self) -> Stars {
  // A win that wastes nothing is within par, and so leaves all the spare ones.
  spec is_won = @outcome() == :won
  spec was_wasteful = @throws_left < spare_throws
  claim (result == 0) == not is_won
  claim (result == 1) == (is_won and @was_hinted and was_wasteful)
  claim (result == 2) == (is_won and @was_hinted != was_wasteful)
  claim (result == 3) == (is_won and not @was_hinted and not was_wasteful)

  if @outcome() != :won { return 0 }
  1 + (if @was_hinted { 0 } else { 1 }) + (if @throws_beyond_par() > 0 { 0 } else { 1 })
}

// A weight's number is enough to say where it is: in one cup, or once in the tray.
pub proof fn each_weight_is_in_one_place(game: Game) {
  claim every weight in game.mobile.answer {
    copies(game.tray, weight) + copies(game.loads, weight) == 1
  }
}

// No game that's really played is ever taken for a spoiled one.
pub proof fn each_game_is_a_position(game: Game) {
  claim is_position(game.mobile, game.par, game.loads, game.throws_left)

  prove every i, load in game.loads {
    load == 0 or (game.mobile.answer.has(load) and not game.loads[..i].has(load))
  } by {
    prove copies(game.loads, load) == copies(game.loads[..i], load) + copies(game.loads[i..], load)
  }
}

// Every mobile can be won, by the arrangement that it was built from and by no other. So a hint is
// right to call any other cup the wrong one.
pub proof fn just_the_answer_wins(game: Game) {
  claim (game.outcome() == :won) == (game.loads == game.mobile.answer)

  if game.tray.is_empty() {
    (loads, answer) = (game.loads, game.mobile.answer)
    prove every weight in loads + answer { loads.count_of(weight) == answer.count_of(weight) } by {
      prove copies(loads, weight) == copies(answer, weight)
    }

    only_the_answer_balances(game.mobile, loads)
  }
}
