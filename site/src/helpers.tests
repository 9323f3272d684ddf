// Steps and questions that the page tests share.
import test_tabs { BrowserTab, becomes_true, css, wait }
import ./gallery { tour }
import ./vector { Vector }

// Lobs for the first mobile, whose answer is 3 in A and 6 in B.
pub const into_a = Vector { x: 375.0, y: 241.0 }
pub const then_into_b = Vector { x: 523.0, y: 250.0 }
pub const at_nothing = Vector { x: 600.0, y: 520.0 }

// Lobs for a fresh Helping Hand.
pub const into_c = Vector { x: 555.0, y: 370.0 }
pub const under_helping_hand = Vector { x: 640.0, y: 540.0 }

// 09:00 UTC on 9 January 2027.
pub const ninth_of_january = 1_799_485_200_000

// Opens the page on whatever the browser has stored, and presses nothing.
pub fn another_tab() -> BrowserTab {
  tab = test_tabs.open_tab("/")
  tab.set_frame_rate(10)
  tab
}

// Opens a game as someone who has won a star on each of the first `solved` mobiles, and has turned
// the sound off. Start a test with this, unless it needs `open_with_sound`.
pub fn open_after(solved: Int) -> BrowserTab {
  tab = open_with_sound()
  stars = tour[..solved].map(exhibit => "\"{exhibit.title}\":1").join(",")
  tab.store(:local, "progress", "\{\"stars\":\{{stars}}}")
  tab.store(:local, "sound", "false")
  tab.reload()
  if solved == 0 { tab.click("Play") }
  tab
}

// Opens First Pair as on a first visit, with nothing stored, and so with the sound on. It's for a
// test that should play the sounds too, or that needs empty storage. The first note moves the test
// to a real browser, which is much slower than the simulated one.
pub fn open_with_sound() -> BrowserTab {
  tab = another_tab()
  tab.click("Play")
  tab
}

// Presses this button in Mobiles, and waits for its mobile to be hung.
pub fn choose_mobile(tab: BrowserTab, button: Str) {
  tab.click("Mobiles")
  tab.click(button)
  expect becomes_true(10s, () => tab.count(css("dialog")) == 0)
}

pub fn pencil(tab: BrowserTab, weight: Int, cup: Str) {
  tab.click("Weight {weight}")
  tab.press_in("Cup {cup}", "enter")
}

pub fn wall() -> Text { css(".aiming-area") }

// Moves the pointer to a point in the picture's own units.
pub fn point_to(tab: BrowserTab, point: Vector) {
  scale = tab.bounding_box(wall()).width / 900.0
  tab.point_at(wall(), point.x * scale, point.y * scale)
}

pub fn drag_to(tab: BrowserTab, peak: Vector) {
  point_to(tab, Vector { x: 450.0, y: 700.0 })
  tab.pointer_down()
  point_to(tab, peak)
}

pub fn let_go(tab: BrowserTab, peak: Vector) {
  drag_to(tab, peak)
  tab.pointer_up()
}

// Throws, and waits for everything to settle.
pub fn lob(tab: BrowserTab, peak: Vector) {
  let_go(tab, peak)
  wait(4s)
}

// The placard's title. If a dialog is open, its headings follow.
pub fn title(tab: BrowserTab) -> Text { tab.texts(css(".placard h2, dialog h2")).join(", ") }

pub fn news(tab: BrowserTab) -> Text { tab.texts(css(".news")).join("") }
pub fn throws_left(tab: BrowserTab) -> Text { tab.texts(css(".throws strong")).join("") }
pub fn tray(tab: BrowserTab) -> Text { tab.texts(css(".slot:enabled")).join(" ") }
pub fn held(tab: BrowserTab) -> Text { tab.texts(css(".slot[aria-pressed=true]")).join(" ") }

// Each cup's weight and letter, as in "3A B".
pub fn cups(tab: BrowserTab) -> Text {
  pieces = tab.texts(css(".cup .weight text, .cup .letter"))
  pieces.map(piece => if piece.to_int() is none { "{piece} " } else { piece }).join("").trim()
}

// Each pencil mark and its cup's letter, as in "4A 2C".
pub fn marks(tab: BrowserTab) -> Text {
  letters = tab.texts(css(".cup:has(.mark) .letter"))
  numbers = tab.texts(css(".mark text"))
  List.filled_by(numbers.size, i => numbers[i] + letters[i]).join(" ")
}

// How far the top arm's right end is below its left.
pub fn top_arm_dip(tab: BrowserTab) -> F64 {
  rod = css(".mobile .arm:nth-child(1 of .arm) .rod")
  height(tab, rod, "y2") - height(tab, rod, "y1")
}

fn height(tab: BrowserTab, target: Str, name: Str) -> F64 {
  tab.attribute(target, name)?.to_float() else panic("{name} isn't a number")
}

pub fn win_first_mobile(tab: BrowserTab) {
  lob(tab, into_a)
  lob(tab, then_into_b)
}

pub fn lob_weight(tab: BrowserTab, weight: Int, x: Int, y: Int) {
  tab.click("Weight {weight}")
  lob(tab, Vector { x: F64(x), y: F64(y) })
}

// Opens Helping Hand, and leaves it with a miss, the 2 in C, and the 4 penciled on A.
pub fn begin_helping_hand() -> BrowserTab {
  tab = open_after(12)
  lob_weight(tab, 2, 640, 540)
  lob_weight(tab, 2, 555, 370)
  pencil(tab, 4, "A")
  tab
}

// On Helping Hand, this leaves the 4 in A, the 3 in D, and the 2 in C as a counterweight.
pub fn lend_a_hand(tab: BrowserTab) {
  lob_weight(tab, 2, 555, 370)
  lob_weight(tab, 4, 260, 165)
  lob_weight(tab, 3, 760, 300)
}

pub fn finish_helping_hand(tab: BrowserTab) {
  tab.click("Cup C")
  wait(2s)
  lob_weight(tab, 2, 300, 355)
  lob_weight(tab, 5, 560, 295)
}

pub fn follow_hint(tab: BrowserTab) {
  tab.click("Hint")
  tab.click("Throw")
  wait(4s)
}

// The weight that the seal holds or has thrown, as one frame draws it.
pub data Sighting { at: Vector, is_faded: Bool }

pub fn sighting(tab: BrowserTab) -> Sighting {
  weight = css(".stage > .weight")
  transform = tab.attribute(weight, "transform") else panic("a weight is drawn somewhere")
  place = transform.replace("translate(", "").replace(")", "")
  [x, y] = place.split(' ').list().filter_map(it => it.to_float()) else panic("{place} is no place")

  // A weight is solid or plainly faded, and never something between.
  opacity = tab.attribute(weight, "opacity")?.to_float() else 1.0
  expect opacity == 1.0 or 0.2 <= opacity <= 0.5
  Sighting { at: Vector { x, y }, is_faded: opacity < 1.0 }
}

// Throws, and looks at each frame until the throw has been charged.
pub fn watch_lob(tab: BrowserTab, peak: Vector, frame: Duration = 100ms) -> List<Sighting> {
  before = throws_left(tab)
  let_go(tab, peak)
  var frames = List<Sighting>()
  while throws_left(tab) == before {
    expect frame * frames.size < 10s
    frames.push(sighting(tab))
    wait(frame)
  }

  frames
}

// How the weight looked as time went on, as in "solid faded".
pub fn looks(frames: [Sighting]) -> Text {
  var changes = List<Text>()
  for frame in frames {
    look = if frame.is_faded { "faded" } else { "solid" }
    if changes.last() != look { changes.push(look) }
  }

  changes.join(" ")
}
