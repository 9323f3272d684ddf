import test_tabs { becomes_true, css, open_tab, wait }
import ./helpers {
  another_tab, choose_mobile, cups, follow_hint, open_after, throws_left, title, tray,
}

with test_tabs

test "the seal solves the showpiece by itself, wins nobody any stars, and starts again" {
  tab = another_tab()
  tab.press("h")
  tab.press("t")
  expect becomes_true(40s, () => tab.count(css("li.balanced")) == 5)
  expect tab.stored(:local, "progress") is none
  expect becomes_true(15s, () => tab.count(css("li.balanced")) == 0)
}

test "the performance stops at Play, wherever it has got to" {
  tab = another_tab()
  wait(each(0ms, 1200ms, 2s, 3s, 25s))
  tab.click("Play")
  wait(12s)
  expect (tray(tab), cups(tab), throws_left(tab)) == ("3 6", "A B", "8")
  expect not tab.is_visible("Throw")
}

test "choosing from the lobby also ends the performance" {
  tab = open_tab("/")
  choose_mobile(tab, "Shy Red")
  wait(5s)
  expect (cups(tab), throws_left(tab)) == ("A B C", "9")
}

test "someone who has won before goes straight to a game" {
  tab = open_after(1)
  expect not tab.is_visible("Play") and tab.is_visible("Small Family")
}

test "someone who has won only today's mobile isn't welcomed again" {
  tab = open_after(0)
  choose_mobile(tab, "Today's mobile")
  expect tab.count(css(".cup")) == 5
  for _ in 0..5 { follow_hint(tab) }
  tab.reload()
  expect title(tab) == "First Pair" and not tab.is_visible("Play")
  tab.click("Mobiles")
  expect tab.texts(css(".total")) == ["0 of 36 stars", "0 of 24 stars"]
    and tab.count(css(".orders .earned")) == 2
}

test "someone who has only watched the seal win is welcomed again" {
  tab = another_tab()
  expect becomes_true(40s, () => tab.count(css("li.balanced")) == 5)
  tab.reload()
  expect tab.is_visible("Play")
}

// A 4 is a damaged entry, and so no star.
test "the welcome and the demonstration are for just those with no saved star on any mobile" {
  won_on = each("First Pair", "Monsoon", "Daily, 2026-12-31", "Untitled No. 7")
  stars = each(0, 1, 3, 4)
  tab = test_tabs.open_blank_tab()
  tab.store(:local, "progress", `{"stars":{"Shy Red":0,` + "\"{won_on}\":{stars}}}")
  tab.visit("/")

  is_new = stars is 0 | 4
  expect tab.is_visible("Play") == is_new
  if is_new { tab.click("Play") }
  expect tab.count(css(".demonstration")) == if is_new { 1 } else { 0 }
  has_won_the_first = won_on == "First Pair" and not is_new
  expect title(tab) == if has_won_the_first { "Small Family" } else { "First Pair" }
}
