// A game as it's played in the room, where a throw takes time. The weight and its landing are
// settled as it's let go, and nothing else can happen until it has landed.
import ./flight { Flight }
import ./gallery { Exhibit }
import ./game { Game, Throw, is_position }
import ./hint { Hint, Move }
import ./route
import ./shelter
import ./shortest
import ./vector { Vector }

// `pending` is the throw that's in the air, or is waiting for the mobile to stop swinging.
pub type Attempt {
  pub readonly exhibit: Exhibit,
  pub readonly game: Game,
  pub readonly pending: Throw?,
  picked: Int?,
}
  // The mobile that's drawn is the one that's played.
  claim identical(@game.mobile, @exhibit.rig.mobile) and @game.par == @exhibit.par
  // A pending throw is of the weight that's shown as held, and the game can't refuse it.
  claim if @pending is some(throw) { throw.weight == held(@game, @picked) and @game.allows(throw) }
  // A cup that wears an umbrella never catches a weight, however it's thrown.
  claim if @pending is some(throw) and throw.landing is :caught(cup) {
    not shelter.is_sheltered(@exhibit.rig, @game.loads, cup)
  }
  claim every method { identical(@exhibit, old @exhibit) }
  // Whatever is pressed meanwhile, a pending throw lands on the game that it was thrown in.
  claim every method except [land] {
    if old @pending is not none { identical(self, old self) }
  }
  // Only a landing costs a throw, and only a launch leads to one.
  claim every method except [land] { @game.throws_left == old @game.throws_left }
  claim every method except [land, launch] { @pending == old @pending }
  // Nothing else moves a weight, or counts as a hint.
  claim every method except [land, tip_out] { @game.loads == old @game.loads }
  claim every method except [take_hint] { @game.was_hinted == old @game.was_hinted }
  // A game that's over stays as it ended, and so do its stars.
  claim every method {
    if old @game.outcome() != :playing { identical(self, old self) }
  }

pub fn Attempt.new(exhibit: Exhibit) -> Attempt {
  claim identical(result.exhibit, exhibit)
    and identical(result.game, Game(exhibit.rig.mobile, exhibit.par))
  claim result.is_ready()

  Attempt { exhibit, game: Game(exhibit.rig.mobile, exhibit.par), pending: none, picked: none }
}

// Goes on from partway through. It's none if these weights or throws don't fit the mobile.
pub fn Attempt.resume(
  exhibit: Exhibit,
  loads: [Int],
  throws_left: Int,
  was_hinted: Bool,
) -> Attempt? {
  claim (result is not none) == is_position(exhibit.rig.mobile, exhibit.par, loads, throws_left)
  claim if result is some(attempt) {
    identical(attempt.exhibit, exhibit)
      and attempt.game.loads == loads
      and attempt.game.throws_left == throws_left
      and attempt.game.was_hinted == was_hinted
  }

  // Nothing is in the air, and the lightest weight is held.
  claim if result is some(attempt) {
    attempt.pending is none and attempt.held() == attempt.game.tray.min()
  }

  resumed = try Game.resume(exhibit.rig.mobile, exhibit.par, loads, throws_left, was_hinted)
  Attempt { exhibit, game: resumed, pending: none, picked: none }
}

pub fn Attempt.is_ready(self) -> Bool {
  claim result == (@pending is none and @game.outcome() is not (:won | :lost))

  @game.outcome() == :playing and @pending is none
}

// The weight that will be thrown next.
pub fn Attempt.held(self) -> Int? {
  claim if result is some(weight) { @game.tray.has(weight) } else { @game.tray.is_empty() }

  held(@game, @picked)
}

fn held(game: Game, picked: Int?) -> Int? {
  game.tray.first_where(weight => weight == picked) else game.tray.min()
}

pub fn Attempt.pick(edit self, weight: Int) {
  claim identical(@game, old @game)
  claim if old @is_ready() and @game.tray.has(weight) {
    @held() == weight
  } else {
    identical(self, old self)
  }

  if @is_ready() and @game.tray.has(weight) { @picked = weight }
}

// Lets go of the held weight. `game` doesn't show that until it lands, but `settled` does.
pub fn Attempt.launch(edit self, peak: Vector) -> Flight? {
  claim (result is not none) == (old @is_ready() and not @game.tray.is_empty())
  claim identical(@game, old @game)
  claim if result is some(flight) {
    @pending is some(throw) and throw.weight == old @held() and throw.landing == flight.landing
  } else {
    identical(self, old self)
  }

  // It lands just where a hint works out that it will.
  claim if result is some(flight) {
    flight.landing == shelter.flight_of(@exhibit.rig, @game.loads, peak).landing
  }

  if not @is_ready() { return none }
  weight = try @held()
  flight = shelter.flight_of(@exhibit.rig, @game.loads, peak)
  @pending = Throw { weight, landing: flight.landing }
  flight
}

// The game as it will stand once any pending throw has landed. That's what is saved, since a throw
// counts from the moment that it's let go.
pub fn Attempt.settled(self) -> Game {
  claim if @pending is some(throw) {
    result.follows(@game, throw)
  } else {
    identical(result, @game)
  }

  claim identical(result.mobile, @game.mobile) and result.par == @game.par

  var game = copy @game
  if @pending is some(throw) { _ = game.throw(throw.weight, throw.landing) }
  game
}

// Charges the pending throw and clears it, so that it can't be charged again.
pub fn Attempt.land(edit self) -> Throw? {
  claim result == old @pending and @pending is none
  claim identical(@game, old @settled())
  claim if result is some(throw) {
    @game.follows(old @game, throw)
  } else {
    identical(self, old self)
  }

  throw = try @pending
  @game = @settled()
  @pending = none
  throw
}

// Returns the weight that fell out of the cup, which is then the one that's held.
pub fn Attempt.tip_out(edit self, cup: Size) -> Int? {
  claim (result is not none) == (old @is_ready() and ((old @game.loads).get(cup) else 0) > 0)
  claim if result is none { identical(self, old self) }
  claim if result is some(weight) { weight == (old @game.loads)[cup] and @held() == weight }
  claim every i, load in old @game.loads {
    @game.loads[i] == if i == cup and result is not none { 0 } else { load }
  }

  weight = try @game.loads.get(cup)
  if not @is_ready() or not @game.tip_out(cup) { return none }
  @picked = weight
  weight
}

pub fn Attempt.take_hint(edit self) -> Hint? {
  claim (result is not none) == old @is_ready()
  claim if result is not none { @game.was_hinted } else { identical(self, old self) }
  claim if result?.move is some(:toss(toss)) { @held() == toss.weight }

  // A throw that's made just as the hint aims it is caught.
  claim if result?.move is some(:toss(toss)) {
    @is_ready()
      and shelter.flight_of(@exhibit.rig, @game.loads, toss.peak).landing == :caught(toss.cup)
  }

  // Where a counterweight is needed, it's the first move of a way to win in the fewest throws, and
  // it never calls a weight wrong.
  claim if result is some(given) and @exhibit.needs_counterweight() {
    given.mistake is none and any way: List<Move> {
      way.first() is some(move)
        and identical(move, given.move)
        and shortest.is_shortest(way, @exhibit.rig, @game.loads)
    }
  }

  // Any other mobile has the hints that go by the answer alone.
  claim if result is not none and not @exhibit.needs_counterweight() {
    identical(result, route.straight_hint(@exhibit.rig, @game.loads))
  }

  if not @is_ready() { return none }
  hint = next_step(@exhibit, @game.loads) else panic("every mobile can be won in its par")
  @game.note_hint()
  if hint.move is :toss(toss) {
    prove @game.tray.has(toss.weight) by { game.each_weight_is_in_one_place(@game) }
    @picked = toss.weight
  }

  hint
}

// Tipping out is free, so no position needs more throws than par.
fn next_step(exhibit: Exhibit, loads: [Int]) -> Hint? {
  if not exhibit.needs_counterweight() { return route.straight_hint(exhibit.rig, loads) }
  way = try shortest.find_way(exhibit.rig, loads, exhibit.par)
  Hint { move: try way.first() }
}
