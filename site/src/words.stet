// How the page puts things.
import ./game { Landing }

pub const how_to_aim = "Drag to where the lob should peak, and let go."

// Cups are lettered from the left.
pub fn letter(cup: Int) -> Str { "ABCDEFG"[cup..cup + 1] }

pub fn landed(weight: Int, landing: Landing) -> Text {
  match landing {
    :caught(cup) => "Cup {letter(cup)} caught the {weight}."
    :missed => "Missed. The {weight} is back in the tray."
  }
}
