import test_tabs { becomes_true, css, open_tab, wait }
import ./helpers { cups, follow_hint, open_after, throws_left, tray }

with test_tabs

test "the seal solves the showpiece by itself, wins nobody any stars, and starts again" {
  tab = open_tab("/")
  tab.set_frame_rate(10)
  tab.press("h")
  tab.press("t")
  expect becomes_true(40s, () => tab.count(css("li.balanced")) == 5)
  expect tab.stored(:local, "progress") is none
  expect becomes_true(15s, () => tab.count(css("li.balanced")) == 0)
}

test "the performance stops at Play, wherever it has got to" {
  tab = open_tab("/")
  tab.set_frame_rate(10)
  wait(each(0ms, 1200ms, 2s, 3s, 25s))
  tab.click("Play")
  wait(12s)
  expect (tray(tab), cups(tab), throws_left(tab)) == ("3 6", "A B", "8")
  expect not tab.is_visible("Throw")
}

test "choosing from the lobby also ends the performance" {
  tab = open_tab("/")
  tab.click("Mobiles")
  tab.click("Shy Red")
  wait(5s)
  expect (cups(tab), throws_left(tab)) == ("A B C", "9")
}

test "someone who has won before goes straight to a game" {
  tab = open_after(1)
  expect not tab.is_visible("Play") and tab.is_visible("Small Family")
}

test "someone who has won only today's mobile isn't welcomed again" {
  tab = open_after(0)
  tab.click("Mobiles")
  tab.click("Today's mobile")
  expect becomes_true(10s, () => tab.count(css(".cup")) == 5)
  for _ in 0..5 { follow_hint(tab) }
  tab.reload()
  expect tab.texts(css("h2")) == ["First Pair"] and not tab.is_visible("Play")
  tab.click("Mobiles")
  expect tab.texts(css(".total")) == ["0 of 36 stars"] and tab.count(css(".orders .earned")) == 2
}

test "someone who has only watched the seal win is welcomed again" {
  tab = open_tab("/")
  tab.set_frame_rate(10)
  expect becomes_true(40s, () => tab.count(css("li.balanced")) == 5)
  tab.reload()
  expect tab.is_visible("Play")
}
