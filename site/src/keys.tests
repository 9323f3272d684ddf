import test_tabs { css, wait }
import ./helpers {
  at_nothing, cups, drag_to, follow_hint, held, into_a, news, open_after, open_with_sound,
  throws_left,
}

with test_tabs

test "a weight can be picked, aimed and thrown by the keys alone" {
  tab = open_with_sound()
  tab.press("6")

  // The aim starts at (453, 405), and this takes it to (378, 255).
  for _ in 0..5 { tab.press("shift+up") }
  for _ in 0..2 { tab.press("shift+left") }
  tab.key_down("left")
  for _ in 0..2 { tab.key_repeat("left") }
  tab.key_up("left")
  expect tab.attribute(css(".peak"), "cx")?.starts_with("377.") == true
  expect tab.is_focused("Throw")
  tab.press("enter")
  wait(4s)
  expect cups(tab) == "6A B" and not tab.is_visible("Throw")
}

test "after a miss the aim stays, to be adjusted" {
  tab = open_with_sound()
  tab.press("down")
  tab.press("t")
  tab.press("t")
  wait(4s)
  expect throws_left(tab) == "7" and tab.attribute(css(".peak"), "cy") == "410"
}

test "a number that isn't in the tray is ignored, and so is a throw with no aim" {
  tab = open_with_sound()
  tab.press("9")
  tab.press("t")
  wait(4s)
  expect held(tab) == "3" and throws_left(tab) == "8"
}

test "Escape calls off a drag" {
  tab = open_with_sound()
  drag_to(tab, into_a)
  tab.press("escape")
  tab.pointer_up()
  wait(4s)
  expect throws_left(tab) == "8"
}

test "H gives a hint" {
  tab = open_with_sound()
  tab.press("h")
  expect news(tab) == "The 3 goes in cup A next. It's aimed for you."
}

test "a hint that's asked for in the middle of a drag is aimed, as it says" {
  tab = open_with_sound()
  drag_to(tab, at_nothing)
  tab.press("h")
  expect news(tab) == "The 3 goes in cup A next. It's aimed for you."
  expect tab.attribute(css(".peak"), "cx")?.starts_with("375.") == true
}

test "holding T down throws once" {
  tab = open_after(0)
  tab.press("down")
  tab.key_down("t")
  wait(4s)
  tab.key_repeat("t")
  tab.key_up("t")
  wait(4s)
  expect throws_left(tab) == "7"
}

// The 3 is in cup A and the 6 is aimed at nothing, so each of these has something to act on.
fn screen_after(target: Str, key: Str, repeats: Int, browser: Str) -> Text {
  tab = test_tabs.open_blank_tab(browser: browser)
  tab.store(:local, "sound", "false")
  tab.visit("/")
  tab.set_frame_rate(10)
  tab.click("Play")
  follow_hint(tab)
  tab.press("down")
  tab.focus(target)
  tab.key_down(key)
  for _ in 0..repeats {
    wait(4s)
    tab.key_repeat(key)
  }

  tab.key_up(key)
  wait(4s)
  tab.screen()
}

test "any key but an arrow does no more when it's held than when it's pressed once" {
  set_time_limit(120s)
  (target, key) = each(
    ("Throw", "t"),
    ("Throw", "h"),
    ("Throw", "6"),
    ("Throw", "escape"),
    ("Throw", "enter"),
    ("Cup A", "enter"),
    ("Cup A", "space"),
    ("Cup B", "enter"),
    ("Cup B", "space"),
    ("Hint", "enter"),
  )
  expect screen_after(target, key, 1, "held") == screen_after(target, key, 0, "pressed")
}

test "a miss doesn't pull the focus back to Throw from where the player has put it" {
  tab = open_after(0)
  for key in ["down", "t"] { tab.press(key) }
  tab.focus("Weight 6")
  wait(4s)
  tab.press("enter")
  wait(4s)
  expect throws_left(tab) == "7" and held(tab) == "6"
}

test "wherever the focus is put during a throw, it's still there when the weight has landed" {
  set_time_limit(120s)
  tab = open_after(1)
  tab.press("h")
  is_a_miss = each(false, true)
  if is_a_miss {
    for _ in 0..5 { tab.press("shift+right") }
  }

  tab.press("t")
  target = each("Weight 4", "Cup B", "Hint", "Start over", "Mobiles", "Sound")
  tab.focus(target)
  wait(4s)
  expect (cups(tab), throws_left(tab)) == (if is_a_miss { "A B C" } else { "1A B C" }, "8")
  expect tab.is_focused(target)
}
