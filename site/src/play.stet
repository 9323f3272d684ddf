// The game that's being played, and the things that the player can do to it.
import ./aim
import ./attempt { Attempt }
import ./bookmark { Bookmark }
import ./flight { Course }
import ./gallery { Exhibit, straight_exhibits }
import ./game { Throw }
import ./keeper
import ./motion
import ./plan
import ./progress
import ./shelter
import ./sound
import ./vector { Vector }
import ./welcome
import ./words

var current = first_attempt()
pub live exhibit = @current.exhibit
pub live game = @current.game

// An Attempt takes no move while a throw is pending, so one must never be left that way.
tested claim (@current.pending is not none) == throw.running

// A sentence about what has just happened.
pub var news: Text = if keeper.resumed is none { words.how_to_aim } else { words.carrying_on }

// The path of the last throw if it missed, which helps with aiming the next.
pub var last_miss = List<Vector>()

var penciled = keeper.resumed?.kept.marks else List.filled(@game.loads.size, 0)
var cup_in_view: Size? = none

// No change to the game or its marks is left unsaved.
tested claim keeper.own_bookmark
  == if welcome.is_showing { none } else { Bookmark.of(@current, @penciled) }

pub live held = @current.held()
pub live course = Course.through(@exhibit.rig, @game.loads)
pub live is_ready = @current.is_ready()

pub live is_first_throw = @is_ready
  and @game.throws_made() == 0
  and progress.is_newcomer
  and @exhibit.title == straight_exhibits[0].title

pub live sheltered = shelter.sheltered_cups(@exhibit.rig, @game.loads)
pub live marks = plan.open_marks(@penciled, @game.loads)
pub live forecast = forecast_in_view()

fn first_attempt() -> Attempt {
  keeper.resumed?.attempt else Attempt(progress.first_unsolved())
}

// What there is to keep. The seal's own game is never kept.
fn bookmark() -> Bookmark? {
  if welcome.is_showing { none } else { Bookmark.of(@current, @penciled) }
}

fn forecast_in_view() -> plan.Forecast? {
  cup = try @cup_in_view
  if not @is_ready { return none }
  if @game.loads[cup] != 0 { return plan.forecast_tip_out(@exhibit.rig, @game.loads, cup) }
  plan.forecast(@exhibit.rig, @game.loads, cup, try @held)
}

// Choosing the mobile that's already here goes back to its game, unless that's over.
pub fn choose(next: Exhibit) {
  welcome.dismiss()
  if next != @exhibit { change_mobile(next) } else if @game.outcome() != :playing { start_over() }
}

pub fn change_mobile(next: Exhibit) {
  @penciled = List.filled(next.rig.mobile.cup_count(), 0)
  replace_attempt(next)
}

// The pencil marks are kept, since the sums haven't changed.
pub fn start_over() { replace_attempt(@exhibit) }

fn replace_attempt(next: Exhibit) {
  throw.stop()
  motion.reset()
  aim.cancel()
  @current = Attempt(next)
  @cup_in_view = none
  @last_miss = []
  @news = words.how_to_aim
  keeper.keep_new_game(bookmark())
}

pub fn say(sentence: Str) { @news = sentence }

pub fn pick(weight: Int) { @current.pick(weight) }

pub fn look_at(cup: Size?) { @cup_in_view = cup }

// A full cup is tipped out, and an empty one has the held weight penciled on it.
pub fn press_cup(cup: Size) {
  if not @is_ready { return }
  if @current.tip_out(cup) is some(load) {
    @cup_in_view = none
    @news = words.tipped(load, cup)
    swing()
  } else if @held is some(weight) {
    @penciled = plan.toggle_mark(@penciled, cup, weight)
  }

  keeper.keep_move(bookmark())
}

pub fn ask_for_hint() {
  hint = @current.take_hint() else return
  keeper.keep_move(bookmark())
  @news = words.hint(hint, @game.loads)
  @cup_in_view = none
  if hint.move is :toss(toss) {
    // A drag would keep the aim for itself.
    aim.cancel()
    aim.set(toss.peak)
  }
}

pub action throw(peak: Vector) {
  skip if running

  await play_out(peak)
}

fn play_out(peak: Vector) {
  // Unless a new attempt stops it, each throw that's let go goes on to land.
  claim if succeeds { Attempt.launch returned none or Attempt.land called }

  flight = @current.launch(peak) else return

  // The page may be reloaded or closed at any moment from here on.
  record_any_win()
  keeper.keep_move(bookmark())
  @last_miss = []
  @cup_in_view = none

  // The flight was worked out for a mobile at rest, so it mustn't be shown against a swinging one.
  await motion.wait_until_still()
  sound.flight(flight)
  await motion.fly_along(flight)
  if flight.landing == :missed {
    @last_miss = flight.path
    sound.thud()
    await motion.hop_to(@course.origin)
  }

  // A drag may have ended over a cup, whose forecast would hide the news.
  @cup_in_view = none
  motion.land()
  Throw { weight, landing } = @current.land() else panic("a new attempt stops the old one's throw")
  @news = words.landed(weight, flight)
  if landing == :missed { return }
  sound.chime(weight)
  swing()
  if @game.outcome() == :won { celebrate() }
}

// The seal's own game wins nobody any stars.
fn record_any_win() {
  if not welcome.is_showing and @current.settled().outcome() == :won { progress.record(@current) }
}

fn celebrate() {
  sound.tune(@game.loads)
  motion.twirl()
}

// The cups are about to move, so the aim and the last miss no longer tell the player anything.
fn swing() {
  aim.set(none)
  @last_miss = []
  motion.swing_to(@game.tilts())
}
