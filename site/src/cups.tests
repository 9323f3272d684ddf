import test_tabs { BrowserTab, css, wait }
import ./helpers {
  at_nothing, cups, follow_hint, held, into_a, lend_a_hand, let_go, lob, lob_weight, news,
  open_after, open_with_sound, pencil, point_to, then_into_b, throws_left, top_arm_dip, tray,
}
import ./vector { Vector }

with test_tabs

test "pressing a full cup tips it out for free, and a second press only pencils" {
  tab = open_with_sound()
  tab.click("Weight 6")
  lob(tab, into_a)
  tab.click("Cup A")
  expect news(tab) == "You tipped the 6 out of cup A, and back into the tray."
  expect held(tab) == "6"
  tab.click("Cup A")
  wait(2s)
  expect (tray(tab), cups(tab), throws_left(tab)) == ("3 6", "A B", "7")
  expect top_arm_dip(tab) == 0.0
}

test "a cup can't be tipped out from under a weight that's in the air" {
  tab = open_with_sound()
  lob(tab, into_a)
  let_go(tab, then_into_b)
  wait(200ms)
  tab.click("Cup A")
  wait(3s)
  expect cups(tab) == "3A 6B"
}

test "pressing an empty cup pencils the held weight on it, or rubs it out" {
  tab = open_with_sound()
  tab.click("Cup A")
  pencil(tab, 6, "B")
  expect tab.texts(css(".mark text")) == ["3", "6"]
  expect tab.attribute("Cup B", "aria-description") == "Empty and open, with 6 penciled on it."
  tab.click("Cup B")
  expect tab.texts(css(".mark text")) == ["3"] and throws_left(tab) == "8"
}

fn description(tab: BrowserTab, cup: Str) -> Text? {
  tab.attribute("Cup {cup}", "aria-description")
}

test "a screen reader is told of each cup's shelter, pencil mark and weight" {
  tab = open_after(2)
  expect description(tab, "A") == "Empty and sheltered."
  pencil(tab, 5, "A")
  expect description(tab, "A") == "Empty and sheltered, with 5 penciled on it."
  lob_weight(tab, 6, 569, 469)
  expect description(tab, "A") == "Empty and open, with 5 penciled on it."
  expect description(tab, "B") == "Holds the 6. Press to tip it out."
  expect description(tab, "C") == "Empty and open."
}

test "pointing at an empty cup shows how the mobile would hang" {
  tab = open_with_sound()
  tab.hover("Cup B")
  expect news(tab) == "The 3 in cup B would open or shelter no other cup."
  expect tab.count(css(".ghost-mobile")) == 1
  tab.hover(css("h1"))
  expect tab.count(css(".ghost-mobile")) == 0
}

test "a drag that ends over an empty cup is told of its miss, and can then ask for a forecast" {
  tab = open_with_sound()
  lob(tab, Vector { x: 330.0, y: 290.0 })
  expect news(tab) == "Missed. The 3 is back in the tray."
  tab.hover(css("h1"))
  tab.hover("Cup A")
  expect news(tab) == "The 3 in cup A would open or shelter no other cup."
}

test "pointing at a full cup, or reaching it by the keys, says what tipping it out would do" {
  set_time_limit(120s)
  tab = open_after(12)
  lend_a_hand(tab)
  is_by_keys = each(false, true)
  for (cup, sentence) in [
    ("Cup C", "Tipping the 2 out of cup C would open B."),
    ("Cup A", "Tipping the 4 out of cup A would open B, and shelter A."),
    ("Cup D", "Tipping the 3 out of cup D would open or shelter no other cup."),
  ] {
    if is_by_keys { tab.focus(cup) } else { tab.hover(cup) }
    expect news(tab) == sentence and tab.count(css(".ghost-mobile")) == 1
    expect (cups(tab), throws_left(tab)) == ("4A B 2C 3D", "8")
  }

  tab.click("Weight 5")
  expect news(tab).starts_with("Cup D caught the 3.") and tab.count(css(".ghost-mobile")) == 0
}

test "a tip-out's forecast draws the cups and the umbrella where the tip-out then puts them" {
  set_time_limit(120s)
  tab = open_after(12)
  lend_a_hand(tab)
  tab.hover("Cup A")
  foreseen = tab.bounding_boxes(css(".ghost-mobile path.outline"))
  expect foreseen.size == 4 and tab.count(css(".ghost-mobile .umbrella")) == 1
  tab.click("Cup A")
  wait(2s)
  expect news(tab) == "You tipped the 4 out of cup A, and back into the tray."
  expect tab.texts(css(".sheltered .letter")) == ["A"]
  for i, bowl in tab.bounding_boxes(css(".bowl")) {
    expect bowl.x.is_near(foreseen[i].x, 2.0) and bowl.y.is_near(foreseen[i].y, 2.0)
  }
}

test "After You forecasts a tip-out too, and keeps its own hint" {
  tab = open_after(3)
  lob_weight(tab, 4, 525, 321)
  lob_weight(tab, 3, 186, 155)
  tab.hover("Cup A")
  expect news(tab) == "Tipping the 3 out of cup A would open B."
  tab.click("Hint")
  expect news(tab).starts_with("The 3 is right for cup A, but it's too soon. Tip it out.")
}

test "a full mobile that isn't level has forecasts, though there's no weight to hold" {
  tab = open_after(0)
  tab.click("Weight 6")
  for peak in [into_a, then_into_b] { lob(tab, peak) }
  tab.hover("Cup A")
  expect news(tab) == "Tipping the 6 out of cup A would open or shelter no other cup."
}

test "there's no forecast during a throw, or once the game is over" {
  set_time_limit(120s)
  tab = open_after(0)
  follow_hint(tab)
  is_won = each(true, false)
  if not is_won {
    for _ in 0..6 { lob(tab, at_nothing) }
  }

  let_go(tab, if is_won { then_into_b } else { at_nothing })
  wait(200ms)
  tab.hover("Cup A")
  expect tab.count(css(".ghost-mobile")) == 0 and not news(tab).contains("Tipping")
  wait(12s)
  tab.hover(css("h1"))
  tab.hover("Cup A")
  expect tab.count(css(".ghost-mobile")) == 0
  expect news(tab).starts_with(if is_won { "You won" } else { "That was your last throw." })
}

// Cup A's mouth is at (345, 305) until the catch, and then swings down to (350, 342).
test "a catch's news is shown, though the pointer rests on a cup or a cup swings under it" {
  tab = open_after(0)
  tab.set_reduced_motion(each(false, true))
  let_go(tab, into_a)
  wait(200ms)
  if each(true, false) { tab.hover("Cup A") } else { point_to(tab, Vector { x: 348.0, y: 380.0 }) }
  wait(4s)
  expect tab.count(css(".cup-button:hover")) == 1
  expect news(tab) == "Cup A caught the 3." and tab.count(css(".ghost-mobile")) == 0
  tab.hover(css("h1"))
  tab.hover("Cup A")
  expect news(tab) == "Tipping the 3 out of cup A would open or shelter no other cup."
}

test "a sheltered cup has an umbrella and a lid, until a catch brings it out" {
  tab = open_after(2)
  expect tab.texts(css(".sheltered .letter")) == ["A"] and tab.count(css(".umbrella")) == 1
  expect tab.count(css(".lid")) == 1 and tab.count(css(".sheltered .lid")) == 1
  tab.click("Weight 6")
  tab.hover("Cup A")
  expect news(tab).starts_with("This cup is sheltered. The 6 in cup A would")
  tab.hover("Cup B")
  expect news(tab) == "The 6 in cup B would open A."
  lob(tab, Vector { x: 569.0, y: 469.0 })
  expect cups(tab) == "A 6B C" and tab.count(css(".umbrella, .lid")) == 0
}

test "an umbrella is a lid, so even a lucky throw doesn't get into a sheltered cup" {
  tab = open_after(2)
  expect tab.texts(css(".sheltered .letter")) == ["A"]
  lob(tab, Vector { x: 284.0, y: 151.0 })
  expect (cups(tab), throws_left(tab)) == ("A B C", "8")
}

test "After You can't be won out of order, and can once a cup has been tipped out" {
  tab = open_after(3)
  tab.click("Weight 4")
  lob(tab, Vector { x: 525.0, y: 321.0 })
  tab.click("Weight 3")
  lob(tab, Vector { x: 186.0, y: 155.0 })
  lob(tab, Vector { x: 410.0, y: 355.0 })
  expect (cups(tab), tray(tab), throws_left(tab)) == ("3A B 4C", "2", "6")
  expect news(tab)
    == "Cup B is sheltered. The 2 is back in the tray. "
      + "Every empty cup is sheltered. Tap a full one to tip it out."

  tab.click("Cup A")
  expect tab.count(css(".umbrella")) == 0
  wait(2s)
  tab.click("Weight 2")
  lob(tab, Vector { x: 386.0, y: 397.0 })
  lob(tab, Vector { x: 186.0, y: 155.0 })
  expect news(tab) == "You won in 5 throws, wasted 2, and took no hint."
  expect tab.count(css(".earned")) == 2
}

fn put_finger_on(tab: BrowserTab, cup: Str) {
  halo = css("[aria-label='{cup}'] .halo")
  box = tab.bounding_box(halo)
  tab.finger_down(halo, box.width / 2.0, box.height / 2.0)
}

test "a finger that's held on a full cup gets its forecast, and tips nothing until it taps" {
  set_time_limit(120s)
  tab = open_after(12)
  lend_a_hand(tab)
  put_finger_on(tab, "Cup C")
  wait(450ms)
  expect tab.count(css(".ghost-mobile")) == 0
  wait(each(100ms, 550ms))
  expect news(tab) == "Tipping the 2 out of cup C would open B."
  expect tab.count(css(".ghost-mobile")) == 1
  if each(true, false) { tab.finger_up() } else { tab.cancel_touch() }
  wait(1s)
  expect (cups(tab), throws_left(tab)) == ("4A B 2C 3D", "8")
  expect news(tab) == "Tipping the 2 out of cup C would open B."
  tab.tap("Cup C")
  expect (cups(tab), throws_left(tab)) == ("4A B C 3D", "8")
}

test "a shorter touch tips at once, and no forecast follows it" {
  tab = open_after(0)
  follow_hint(tab)
  put_finger_on(tab, "Cup A")
  wait(each(0ms, 450ms))
  tab.finger_up()
  expect cups(tab) == "A B"
  wait(2s)
  expect news(tab) == "You tipped the 3 out of cup A, and back into the tray."
}

test "a touch that's interrupted early forecasts nothing, and tips nothing" {
  tab = open_after(0)
  follow_hint(tab)
  put_finger_on(tab, "Cup A")
  tab.cancel_touch()
  wait(2s)
  expect cups(tab) == "3A B" and news(tab) == "Cup A caught the 3."
}

test "a finger on an empty cup gets its forecast at once, and pencils however long it stays" {
  tab = open_after(0)
  put_finger_on(tab, "Cup B")
  expect news(tab) == "The 3 in cup B would open or shelter no other cup."
  wait(1s)
  tab.finger_up()
  expect tab.texts(css(".mark text")) == ["3"]
}

test "a slow click of the mouse still tips" {
  tab = open_after(0)
  follow_hint(tab)
  tab.hover("Cup A")
  tab.pointer_down()
  wait(1s)
  tab.pointer_up()
  expect cups(tab) == "A B"
}
