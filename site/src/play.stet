// The game that's being played, and the things that the player can do to it.
import ./flight { Course }
import ./gallery { exhibits }
import ./game { Game, Landing }
import ./motion
import ./vector { Vector }
import ./words

pub var exhibit = exhibits[0]
pub var game = Game(exhibits[0].rig.mobile)

// A sentence about what has just happened.
pub var news: Text = words.how_to_aim

// The path of the last throw if it missed, which helps with aiming the next.
pub var last_miss = List<Vector>()

var picked: Int? = none

// The weight that will be thrown next.
pub live held = @game.tray.first_where(weight => weight == @picked) else @game.tray.min()

pub live course = Course(@exhibit.rig.origin(), @exhibit.rig.at_rest(@game.loads), @game.loads)
pub live is_ready = @game.outcome() == :playing and not throw.running

pub fn say(sentence: Str) { @news = sentence }

pub fn pick(weight: Int) {
  if @is_ready and @game.tray.has(weight) { @picked = weight }
}

pub action throw(peak: Vector) {
  skip if running

  weight = @held else return
  if not @game.can_throw(weight) { return }
  flight = @course.throw(peak)
  @last_miss = []

  // The flight was worked out for a mobile at rest, so it mustn't be shown against a swinging one.
  await motion.wait_until_still()
  await motion.fly_along(flight.path)
  if flight.landing == :missed {
    @last_miss = flight.path
    await motion.hop_to(@course.origin)
  }

  motion.land()
  record(weight, flight.landing)
}

fn record(weight: Int, landing: Landing) {
  if not @game.throw(weight, landing) { panic("the game changed while a weight was in the air") }
  @news = words.landed(weight, landing)
  if landing is :caught(_) { motion.swing_to(@game.tilts()) }
}
