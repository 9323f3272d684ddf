import test_tabs { css, wait }
import ./helpers {
  cups, drag_to, into_a, lob, news, open_game, then_into_b, throws_left, top_arm_dip, tray,
}
import ./vector { Vector }

with test_tabs

test "pressing a full cup tips it out for free, and a second press only pencils" {
  tab = open_game()
  tab.click("Weight 6")
  lob(tab, into_a)
  tab.click("Cup A")
  expect news(tab) == "You tipped the 6 out of cup A, and back into the tray."
  expect tab.texts(css(".slot[aria-pressed=true]")) == ["6"]
  tab.click("Cup A")
  wait(2s)
  expect (tray(tab), cups(tab), throws_left(tab)) == ("3 6", "A B", "7")
  expect top_arm_dip(tab) == 0.0
}

test "a cup can't be tipped out from under a weight that's in the air" {
  tab = open_game()
  lob(tab, into_a)
  drag_to(tab, then_into_b)
  tab.pointer_up()
  wait(200ms)
  tab.click("Cup A")
  wait(3s)
  expect cups(tab) == "3A 6B"
}

test "pressing an empty cup pencils the held weight on it, or rubs it out" {
  tab = open_game()
  tab.click("Cup A")
  tab.click("Weight 6")
  tab.press_in("Cup B", "enter")
  expect tab.texts(css(".mark text")) == ["3", "6"]
  expect tab.attribute("Cup B", "aria-description") == "Empty and open, with 6 penciled on it."
  tab.click("Cup B")
  expect tab.texts(css(".mark text")) == ["3"] and throws_left(tab) == "8"
}

test "pointing at an empty cup shows how the mobile would hang" {
  tab = open_game()
  tab.hover("Cup B")
  expect news(tab) == "The 3 in cup B would open or shelter no other cup."
  expect tab.count(css(".ghost-mobile")) == 1
  tab.hover(css("h1"))
  expect tab.count(css(".ghost-mobile")) == 0
}

test "a drag that ends over an empty cup is told of its miss, and can then ask for a forecast" {
  tab = open_game()
  lob(tab, Vector { x: 330.0, y: 290.0 })
  expect news(tab) == "Missed. The 3 is back in the tray."
  tab.hover(css("h1"))
  tab.hover("Cup A")
  expect news(tab) == "The 3 in cup A would open or shelter no other cup."
}
