import test_tabs { css, open_tab }
import ./helpers { follow_hint, open_after }

with test_tabs

test "Play opens the first mobile, with its cups and distances" {
  tab = open_tab("/")
  tab.click("Play")
  expect tab.texts(css("h2")) == ["First Pair"]
  expect tab.texts(css(".letter")) == ["A", "B"]
  expect tab.texts(css(".distance")) == ["2", "1"]

  // There's one at the pivot, and one for each notch on either side.
  expect tab.count(css(".bead")) == 4
}

test "turning the sound off is remembered" {
  tab = open_tab("/")
  expect tab.attribute("Sound", "aria-pressed") == "true"
  tab.click("Sound")
  tab.reload()
  expect tab.attribute("Sound", "aria-pressed") == "false"
}

test "the largest mobile, its ending and the lobby all fit a small phone" {
  tab = open_after(11)
  tab.resize(340, 700)
  expect not tab.overflows_horizontally(css(".ceiling, .floor, .sidebar"))
  for _ in 0..7 { follow_hint(tab) }
  expect not tab.overflows_horizontally(css(".floor"))
  tab.click("More mobiles")
  expect not tab.overflows_horizontally(css("dialog"))
}
