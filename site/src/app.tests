import test_tabs { BrowserTab, css, open_tab }
import ./helpers { at_nothing, choose_mobile, follow_hint, lob, news, open_after, title }
import ./vector { Vector }

with test_tabs

test "Play opens the first mobile, with its cups and distances" {
  tab = open_tab("/")
  tab.click("Play")
  expect title(tab) == "First Pair"
  expect tab.texts(css(".letter")) == ["A", "B"]
  expect tab.texts(css(".distance")) == ["2", "1"]

  // There's one at the pivot, and one for each notch on either side.
  expect tab.count(css(".bead")) == 4
}

test "turning the sound off is remembered" {
  tab = open_tab("/")
  expect tab.attribute("Sound", "aria-pressed") == "true"
  tab.click("Sound")
  tab.reload()
  expect tab.attribute("Sound", "aria-pressed") == "false"
}

test "the largest mobile, its ending and the lobby all fit a small phone" {
  tab = open_after(11)
  tab.resize(340, 700)
  expect not tab.overflows_horizontally(css(".ceiling, .floor-strip, .sidebar"))
  for _ in 0..7 { follow_hint(tab) }
  expect not tab.overflows_horizontally(css(".floor-strip"))
  tab.click("Mobiles")
  expect not tab.overflows_horizontally(css("dialog"))
}

// Whether every match is wholly inside the window, once the page is scrolled to its top.
fn is_in_window(tab: BrowserTab, selector: Str, width: Int, height: Int) -> Bool {
  scrolled = -tab.bounding_box(css(".ceiling")).y
  tab.bounding_boxes(css(selector)).all(
    box => box.x >= 0.0
      and box.x + box.width <= F64(width)
      and box.y + scrolled >= 0.0
      and box.y + scrolled + box.height <= F64(height)
  )
}

test "Constellation can be played to its verdict on a phone that's held sideways" {
  set_time_limit(120s)
  (width, height) = each((844, 390), (667, 375))
  tab = open_after(11)
  tab.resize(width, height)
  tab.click("Hint")
  expect tab.count(css(".cup")) == 7 and tab.count(css(".slot")) == 7
  expect tab.texts(css(".throws")) == ["13 throws left"]
  for part in [".cup", ".seal", ".slot", "#throw", ".news", ".throws"] {
    expect is_in_window(tab, part, width, height)
  }

  for _ in 0..7 { follow_hint(tab) }
  expect tab.texts(css(".choices button")) == ["Play again", "Next mobile"]
  expect is_in_window(tab, ".verdict .stars, .choices button", width, height)
}

test "the par is in view beside the throws left, with the mobile and the tray, in every layout" {
  set_time_limit(120s)
  tab = open_after(19)
  tab.click("Hint")
  expect tab.texts(css(".par")) == ["Par 7"] and tab.texts(css(".throws")) == ["13 throws left"]
  for (width, height) in [(390, 800), (667, 375), (340, 700), (800, 600), (870, 700), (1280, 800)] {
    tab.resize(width, height)
    for part in [".par", ".stage", ".cup", ".slot", "#throw", ".news", ".throws"] {
      expect is_in_window(tab, part, width, height)
    }

    (par, throws) = (tab.bounding_box(css(".par")), tab.bounding_box(css(".throws")))
    expect not par.overlaps(throws)
    expect throws.x <= par.x < throws.x + throws.width + 20.0
    expect throws.y <= par.y < throws.y + throws.height + 5.0
  }
}

// Phones held sideways, with and without a browser's bars, and the least width of the picture on
// each. That's nine tenths of what it would have with the tray below it.
const sideways = [
  (568, 330, 324.0),
  (667, 375, 324.0),
  (740, 360, 324.0),
  (844, 340, 324.0),
  (844, 390, 324.0),
  (915, 412, 421.2),
  (956, 440, 421.2),
]

const floor_parts = ".news, .slot, .throws, .par, .floor-strip button:not(.slot), .verdict > *"

fn expect_to_fit_sideways(tab: BrowserTab) {
  for (width, height, least_width) in sideways {
    tab.resize(width, height)
    expect is_in_window(tab, ".stage, {floor_parts}", width, height)
    expect not tab.overflows_horizontally(css("html, .floor-strip"))
    stage = tab.bounding_box(css(".stage"))
    expect stage.width >= least_width
    parts = tab.bounding_boxes(css("{floor_parts}, .ceiling, .placard, .sidebar"))
    for i, part in parts {
      expect not part.overlaps(stage) and not parts[..i].any(other => other.overlaps(part))
    }
  }

  tab.resize(1280, 800)
}

// The mobile on which each scene is played.
table Scene    | title: Str {
  welcome      | ""
  most_weights | "Constellation"
  longest_news | "After You"
  with_par     | "Two Helpers"
  lost         | "First Pair"
  won          | "First Pair"
}

test "on any phone that's held sideways, each scene is all in view, with nothing over the mobile" {
  set_time_limit(120s)
  scene = Scene.all[each(0..Scene.all.size)]
  tab = test_tabs.open_blank_tab()
  if each(false, true) { tab.add_touch_screen() }
  tab.set_frame_rate(10)
  tab.store(:local, "sound", "false")
  tab.visit("/")
  if scene != :welcome { choose_mobile(tab, scene.title) }

  match scene {
    :welcome => expect tab.is_visible("Play")
    :most_weights | :with_par => tab.click("Hint")
    :longest_news => {
      tab.click("Weight 3")
      lob(tab, Vector { x: 177.0, y: 164.0 })
      tab.click("Hint")
      tab.press("up")
      expect news(tab).size > 110 and tab.is_visible("Throw")
    }
    :lost => {
      for _ in 0..8 { lob(tab, at_nothing) }
      expect tab.is_visible("Try again")
    }
    :won => {
      for _ in 0..2 { follow_hint(tab) }
      expect tab.is_visible("Next mobile")
    }
  }

  expect_to_fit_sideways(tab)
}

test "an upright phone, a tablet and a desktop have the floor below the mobile, at its usual size" {
  tab = open_after(11)
  for (width, height, stage_width) in [
    (390, 844, 390.0), (320, 480, 320.0), (800, 600, 459.0), (1280, 460, 468.0), (1280, 800, 747.0),
  ] {
    tab.resize(width, height)
    (stage, strip) = (tab.bounding_box(css(".stage")), tab.bounding_box(css(".floor-strip")))
    expect stage.y == 52.0 and stage.width.is_near(stage_width, 0.1)
    expect strip.width.is_near(F64(width), 0.1) and strip.y.is_near(stage.y + stage.height, 0.1)
  }
}

test "the floor runs unbroken from the seal down to the tray, and the sums stay above it" {
  set_time_limit(120s)
  tab = open_after(11)
  for (width, height) in [
    (870, 700), (960, 1000), (1024, 1366), (861, 2400), (1280, 800), (1280, 460), (2560, 1440),
  ] {
    tab.resize(width, height)
    (drawn, filler) =
      (tab.bounding_box(css(".floor-in-picture")), tab.bounding_box(css(".floor-filler")))
    (strip, sidebar) = (tab.bounding_box(css(".floor-strip")), tab.bounding_box(css(".sidebar")))
    expect drawn.y < filler.y < drawn.y + drawn.height
    expect (filler.y + filler.height).is_near(strip.y, 0.1)
    expect filler.x == 0.0 and filler.width == strip.width
    expect sidebar.y + sidebar.height < drawn.y + 0.1
  }

  // A narrow window has the tray just under the picture, however tall it is.
  for (width, height) in [(390, 800), (860, 2400)] {
    tab.resize(width, height)
    (stage, strip) = (tab.bounding_box(css(".stage")), tab.bounding_box(css(".floor-strip")))
    expect strip.y.is_near(stage.y + stage.height, 0.1)
  }
}

// Where a part of the page is, from another.
fn place(tab: BrowserTab, part: Str, from: Str) -> Str {
  (box, other) = (tab.bounding_box(css(part)), tab.bounding_box(css(from)))
  if box.y > other.y + other.height - 0.1 { return "below" }
  if box.x > other.x + other.width - 0.1 { "beside" } else { "over" }
}

test "each layout begins and ends at its own pixel" {
  tab = open_after(12)
  for (width, height) in [(560, 480), (960, 480)] {
    tab.resize(width, height)
    expect place(tab, ".tray", ".stage") == "beside"
  }

  for (width, height) in [(861, 800), (961, 480), (960, 481)] {
    tab.resize(width, height)
    expect (place(tab, ".tray", ".stage"), place(tab, ".ledger", ".stage")) == ("below", "beside")
  }

  for (width, height) in [(860, 800), (559, 480), (560, 481)] {
    tab.resize(width, height)
    expect (place(tab, ".tray", ".stage"), place(tab, ".ledger", ".tray")) == ("below", "below")
  }
}
