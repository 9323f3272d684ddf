// The mobiles of the two collections, each from the easiest to the hardest. Every one is a draft
// from the workshop, picked by hand, and the tests check that it can be won in its par.
import ./commission { Recipe }
import ./rig { Rig }
import ./workshop { CupCount, draft }

// `par` is the fewest throws that can win. Only a mobile that was made to order has a `recipe`.
pub data Exhibit { title: Text, caption: Text, rig: Rig, par: Int, recipe: Recipe? = none }
  where par >= rig.mobile.answer.size

// Whether some weight has to be thrown more than once.
pub fn Exhibit.needs_counterweight(self) -> Bool { @par > @rig.mobile.cup_count() }

// Each of these has a straight order, which throws every weight once and into its own cup.
pub const straight_exhibits: List<Exhibit> = [
  exhibit(
    "First Pair",
    2,
    5,
    "Weight × distance has to match on both sides, so the lighter weight goes further out.",
  ),
  exhibit(
    "Small Family",
    3,
    38,
    "An arm feels everything that hangs below it. Work out the lowest arm first.",
  ),
  exhibit(
    "Shy Red",
    3,
    76,
    "A cup with an umbrella has no clear lob. Fill another, and it may swing into the open.",
  ),
  exhibit(
    "After You",
    3,
    11,
    "The right weight at the wrong time can shelter a cup for good. Think one catch ahead.",
  ),
  exhibit(
    "Two by Two",
    4,
    312,
    "Tap an empty cup to pencil a weight on it. Pencil marks cost nothing.",
  ),
  exhibit(
    "Wide Wings",
    4,
    716,
    "Point at an empty cup, to see which others a catch there would shelter.",
  ),
  exhibit(
    "Trailing Vine",
    4,
    60,
    "Each arm hangs from the one before, so every catch moves them all.",
  ),
  exhibit(
    "Five Finches",
    5,
    1481,
    "Start with the two pairs. Only a few of these weights suit each.",
  ),
  exhibit("Changeable Weather", 5, 138, "The umbrellas come and go as the branches swing."),
  exhibit(
    "Sunday Orchard",
    6,
    55709,
    "Two boughs, and the top arm says how to share the fruit between them.",
  ),
  exhibit(
    "Monsoon",
    6,
    24429,
    "Half of the cups begin under cover, and few orders get you to them all.",
  ),
  exhibit("Constellation", 7, 35210, "Seven cups, six arms and one answer."),
]

// No straight order works on these. A weight has to go in just to swing the mobile, and out again.
pub const counterweight_exhibits: List<Exhibit> = [
  exhibit(
    "Helping Hand",
    4,
    3798,
    "No straight order works here. Toss in a weight just to swing the mobile, use the opening, then tip it out and throw it again.",
    par: 5,
  ),
  exhibit("Stand-In", 4, 3695, "A cup won't mind who keeps it warm for a while.", par: 5),
  exhibit("Musical Chairs", 4, 4877, "Don't let anyone get too comfortable.", par: 6),
  exhibit(
    "Out and Back",
    5,
    3433,
    "Point at a full cup, to see what tipping it out would open or shelter.",
    par: 6,
  ),
  exhibit("Borrowed Time", 5, 11971, "An opening may not last, so make the most of it.", par: 6),
  exhibit("Understudy", 5, 4121, "Any weight can go on stage, but which suits the part?", par: 6),
  exhibit("Long Way Round", 5, 3598, "The shortest way home doesn't always look like it.", par: 7),
  exhibit(
    "Two Helpers",
    5,
    2358,
    "Many hands make light work, if they know when to let go.",
    par: 7,
  ),
]

// Both collections, in the order that they're offered.
pub const tour = straight_exhibits + counterweight_exhibits

// The mobile that the seal solves for newcomers. It isn't in a collection, so nothing is spoiled.
pub const showpiece = exhibit(
  "Bring it level",
  6,
  87299,
  "Toss a weight into every cup, until each arm balances. Every catch swings the whole mobile, so work out where the weights belong, and then an order that you can throw them in.",
)

fn exhibit(title: Str, cups: CupCount, seed: Int, caption: Str, par: Int? = none) -> Exhibit {
  rig = draft(cups, seed) else panic("{title} has a seed with no draft")
  Exhibit { title, caption, rig, par: par else cups }
}

// The next one along. It's none for the last, and for a mobile that isn't in a collection.
pub fn after(current: Exhibit) -> Exhibit? {
  tour.get(1 + try tour.find_where(exhibit => exhibit.title == current.title))
}
