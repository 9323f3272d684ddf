// How the page puts things.
import ./flight { Flight }
import ./game { Game }
import ./hint { Hint }
import ./plan { Forecast }

pub const how_to_aim = "Drag to where the lob should peak, and let go."
pub const carrying_on = "Carrying on where you left off."

// Cups are lettered from the left.
pub fn letter(cup: Int) -> Str { "ABCDEFG"[cup..cup + 1] }

pub fn landed(weight: Int, flight: Flight) -> Text {
  if flight.landing is :caught(cup) { return "Cup {letter(cup)} caught the {weight}." }
  match flight.knockout?.by {
    some(:lid(cup)) => "Cup {letter(cup)} is sheltered. The {weight} is back in the tray."
    some(:arm) => "Missed. The {weight} hit an arm, and is back in the tray."
    some(:cup) | none => "Missed. The {weight} is back in the tray."
  }
}

pub fn tipped(weight: Int, cup: Int) -> Text {
  "You tipped the {weight} out of cup {letter(cup)}, and back into the tray."
}

pub fn hint(step: Hint, loads: [Int]) -> Text {
  match step.move {
    :toss(toss) => {
      when = if toss.is_for_now { "for now" } else { "next" }
      "The {toss.weight} goes in cup {letter(toss.cup)} {when}. It's aimed for you."
    }
    :tip_out(cup) => match step.mistake {
      none => "Tip the {loads[cup]} out of cup {letter(cup)} next."
      some(:wrong_cup) => "The {loads[cup]} doesn't belong in cup {letter(cup)}. Tip it out."
      some(:too_soon) =>
        "The {loads[cup]} is right for cup {letter(cup)}, but it's too soon. Tip it out."
    }
  }
}

// What stands in the player's way, or nothing.
pub fn trouble(game: Game, sheltered: [Bool]) -> Str {
  if game.throws_left < game.throws_plainly_needed() { return "Too few throws are left to finish." }
  if game.tray.is_empty() { return "It isn't level yet. Tap a cup to tip it out." }
  if sheltered.count(it => it) == game.tray.size {
    return "Every empty cup is sheltered. Tap a full one to tip it out."
  }

  ""
}

// How the game went. It's none while it's still going.
pub fn summary(game: Game) -> Text? {
  match game.outcome() {
    :playing => none
    :lost => "That was your last throw."
    :won => {
      wasted = game.throws_beyond_par()
      waste = if wasted == 0 { "none" } else { "{wasted}" }
      hints = if game.was_hinted { "a hint" } else { "no hint" }
      "You won in {game.throws_made()} throws, wasted {waste}, and took {hints}."
    }
  }
}

pub fn cup_state(load: Int, mark: Int, is_sheltered: Bool) -> Text {
  if load > 0 { return "Holds the {load}. Press to tip it out." }
  state = if is_sheltered { "Empty and sheltered" } else { "Empty and open" }
  if mark > 0 { "{state}, with {mark} penciled on it." } else { "{state}." }
}

pub fn forecast(next: Forecast) -> Text {
  var changes = List<Text>()
  if not next.opened.is_empty() { changes.push("open {letters(next.opened)}") }
  if not next.closed.is_empty() { changes.push("shelter {letters(next.closed)}") }
  if changes.is_empty() { changes.push("open or shelter no other cup") }
  move = if next.is_tip_out() { "Tipping the {next.weight} out of" } else { "The {next.weight} in" }
  "{move} cup {letter(next.cup)} would {changes.join(", and ")}."
}

fn letters(cups: [Size]) -> Text {
  names = cups.map(cup => "{letter(cup)}")
  if names.size == 1 { return names[0] }
  "{names[..names.size - 1].join(", ")} and {names[names.size - 1]}"
}

expect forecast(Forecast {
  cup: 2,
  weight: 4,
  loads: [0, 0, 4, 0, 0],
  opened: [0],
  closed: [1, 3, 4],
}) == "The 4 in cup C would open A, and shelter B, D and E."
