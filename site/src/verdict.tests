import test_tabs { BrowserTab, css, wait }
import ./helpers {
  at_nothing, cups, finish_helping_hand, into_a, let_go, lob, lob_weight, news, open_after,
  open_with_sound, then_into_b, throws_left, title, top_arm_dip, tray, win_first_mobile,
}
import ./vector { Vector }

with test_tabs

test "a clean win earns three stars, hangs level and leads to the next mobile" {
  tab = open_with_sound()
  win_first_mobile(tab)
  expect tab.is_visible("Perfectly level") and tab.count(css(".earned")) == 3
  expect news(tab) == "You won in 2 throws, wasted none, and took no hint."
  expect top_arm_dip(tab) == 0.0
  tab.click("Cup A")
  expect cups(tab) == "3A 6B"
  tab.click("Next mobile")
  expect title(tab) == "Small Family"
  expect (tray(tab), cups(tab), throws_left(tab)) == ("1 2 4", "A B C", "9")
}

test "a worse win doesn't replace a better one, and a reload goes on to the next mobile" {
  tab = open_with_sound()
  win_first_mobile(tab)
  tab.click("Play again")
  lob(tab, at_nothing)
  win_first_mobile(tab)
  expect news(tab) == "You won in 3 throws, wasted 1, and took no hint."
  expect tab.count(css(".earned")) == 2
  expect tab.stored(:local, "progress") == `{"stars":{"First Pair":3}}`
  tab.reload()
  expect title(tab) == "Small Family"
}

test "a full mobile that isn't level isn't won, and says what to do" {
  tab = open_with_sound()
  tab.click("Weight 6")
  win_first_mobile(tab)
  expect cups(tab) == "6A 3B" and not tab.is_visible("Perfectly level")
  expect news(tab) == "Cup B caught the 3. It isn't level yet. Tap a cup to tip it out."
  lob(tab, at_nothing)
  expect throws_left(tab) == "6"
}

// Fills First Pair the wrong way round, after some misses.
fn fill_wrongly(misses: Int) -> BrowserTab {
  tab = open_after(0)
  for _ in 0..misses { lob(tab, at_nothing) }
  tab.click("Weight 6")
  lob(tab, Vector { x: 395.0, y: 205.0 })
  lob(tab, Vector { x: 510.0, y: 260.0 })
  tab
}

test "a full mobile that isn't level can't be put right with one throw, and says so" {
  set_time_limit(120s)
  tab = fill_wrongly(5)
  expect (cups(tab), throws_left(tab)) == ("6A 3B", "1")
  expect news(tab) == "Cup B caught the 3. Too few throws are left to finish."
}

test "a full mobile that isn't level can be put right with two throws" {
  set_time_limit(120s)
  tab = fill_wrongly(4)
  expect news(tab) == "Cup B caught the 3. It isn't level yet. Tap a cup to tip it out."
  for cup in ["Cup A", "Cup B"] { tab.press_in(cup, "enter") }
  wait(2s)
  win_first_mobile(tab)
  expect news(tab) == "You won in 8 throws, wasted 6, and took no hint."
}

test "running out of throws ends the game, after a warning" {
  tab = open_with_sound()
  for _ in 0..6 { lob(tab, at_nothing) }
  expect news(tab) == "Missed. The 3 is back in the tray."
  lob(tab, at_nothing)
  expect news(tab) == "Missed. The 3 is back in the tray. Too few throws are left to finish."
  lob(tab, at_nothing)
  expect tab.is_visible("Out of throws")
  lob(tab, into_a)
  expect cups(tab) == "A B" and tab.stored(:local, "progress") is none
  tab.click("Try again")
  expect throws_left(tab) == "8"
}

test "starting over in the middle of a throw drops it, and keeps the pencil marks" {
  tab = open_with_sound()
  tab.click("Cup A")
  lob(tab, into_a)
  let_go(tab, then_into_b)
  wait(300ms)
  tab.click("Start over")
  wait(4s)
  expect (tray(tab), cups(tab), throws_left(tab)) == ("3 6", "A B", "8")
  expect top_arm_dip(tab) == 0.0 and tab.texts(css(".mark text")) == ["3"]
}

test "each attempt is judged by itself, after starting over, even with a reload" {
  tab = open_with_sound()
  tab.click("Hint")
  lob(tab, at_nothing)
  lob(tab, into_a)
  expect (cups(tab), throws_left(tab)) == ("3A B", "6")
  tab.click("Start over")
  if each(false, true) {
    tab.reload()
    tab.click("Play")
  }

  expect (cups(tab), throws_left(tab)) == ("A B", "8")
  win_first_mobile(tab)
  expect tab.stored(:local, "progress") == `{"stars":{"First Pair":3}}`
}

test "a solved mobile turns once, and comes back to where it was" {
  tab = open_with_sound()
  at_rest = tab.attribute(css(".rod"), "x1")
  win_first_mobile(tab)
  expect tab.attribute(css(".rod"), "x1") != at_rest
  wait(8s)
  expect tab.attribute(css(".rod"), "x1") == at_rest
}

test "for someone who prefers less motion, the mobile neither swings nor turns" {
  tab = open_with_sound()
  tab.set_reduced_motion(true)
  at_rest = tab.attribute(css(".rod"), "x1")
  win_first_mobile(tab)
  expect tab.is_visible("Perfectly level") and tab.attribute(css(".rod"), "x1") == at_rest
}

test "Helping Hand is won in its par with a counterweight, and only a throw beyond that is wasted" {
  set_time_limit(120s)
  tab = open_after(12)
  expect tab.texts(css(".sheltered .letter")) == ["A", "B"] and tab.count(css(".umbrella")) == 2
  expect tab.texts(css(".par")) == ["Par 5"] and throws_left(tab) == "11"
  (misses, stars, summary) = each(
    (0, 3, "You won in 5 throws, wasted none, and took no hint."),
    (1, 2, "You won in 6 throws, wasted 1, and took no hint."),
  )
  for _ in 0..misses { lob_weight(tab, 2, 640, 540) }
  lob_weight(tab, 2, 555, 370)
  expect cups(tab) == "A B 2C D" and tab.count(css(".umbrella")) == 0
  lob_weight(tab, 4, 260, 165)
  lob_weight(tab, 3, 760, 300)
  expect news(tab)
    == "Cup D caught the 3. Every empty cup is sheltered. Tap a full one to tip it out."
  finish_helping_hand(tab)
  expect news(tab) == summary and tab.count(css(".earned")) == stars
}

test "a mobile that needs no counterweight shows no par" {
  tab = open_after(3)
  expect tab.count(css(".par")) == 0 and throws_left(tab) == "9"
}
