import test_tabs { BrowserTab, css, open_tab }
import ./helpers { follow_hint, open_after }

with test_tabs

test "Play opens the first mobile, with its cups and distances" {
  tab = open_tab("/")
  tab.click("Play")
  expect tab.texts(css("h2")) == ["First Pair"]
  expect tab.texts(css(".letter")) == ["A", "B"]
  expect tab.texts(css(".distance")) == ["2", "1"]

  // There's one at the pivot, and one for each notch on either side.
  expect tab.count(css(".bead")) == 4
}

test "turning the sound off is remembered" {
  tab = open_tab("/")
  expect tab.attribute("Sound", "aria-pressed") == "true"
  tab.click("Sound")
  tab.reload()
  expect tab.attribute("Sound", "aria-pressed") == "false"
}

test "the largest mobile, its ending and the lobby all fit a small phone" {
  tab = open_after(11)
  tab.resize(340, 700)
  expect not tab.overflows_horizontally(css(".ceiling, .floor, .sidebar"))
  for _ in 0..7 { follow_hint(tab) }
  expect not tab.overflows_horizontally(css(".floor"))
  tab.click("More mobiles")
  expect not tab.overflows_horizontally(css("dialog"))
}

// Whether every match is wholly inside the window, once the page is scrolled to its top.
fn is_in_window(tab: BrowserTab, selector: Str, width: Int, height: Int) -> Bool {
  scrolled = -tab.bounding_box(css(".ceiling")).y
  tab.bounding_boxes(css(selector)).all(
    box => box.x >= 0.0
      and box.x + box.width <= F64(width)
      and box.y + scrolled >= 0.0
      and box.y + scrolled + box.height <= F64(height)
  )
}

test "Constellation can be played to its verdict on a phone that's held sideways" {
  set_time_limit(120s)
  (width, height) = each((844, 390), (667, 375))
  tab = open_after(11)
  tab.resize(width, height)
  tab.click("Hint")
  expect tab.count(css(".cup")) == 7 and tab.count(css(".slot")) == 7
  expect tab.texts(css(".throws")) == ["13 throws left"]
  for part in [".cup", ".seal", ".slot", "#throw", ".news", ".throws"] {
    expect is_in_window(tab, part, width, height)
  }

  for _ in 0..7 { follow_hint(tab) }
  expect tab.texts(css(".choices button")) == ["Play again", "More mobiles"]
  expect is_in_window(tab, ".verdict .stars, .choices button", width, height)
}
