import test_tabs { css, wait }
import ./vector { Vector }
import ./gallery { exhibits }
import ./helpers { cups, follow_hint, into_a, lob, news, open_after, open_game }

with test_tabs

test "following the hints wins every mobile in the collection, for two stars" {
  set_time_limit(120s)
  index = each(0..exhibits.size)
  tab = open_after(index)
  answer = exhibits[index].rig.mobile.answer
  for _ in answer { follow_hint(tab) }
  expect tab.texts(css(".cup .weight")) == answer.map(weight => "{weight}")
  expect news(tab) == "You won in {answer.size} throws, wasted none, and took a hint."
  expect tab.count(css(".earned")) == 2 and tab.is_disabled("Hint")
}

test "a hint points out a weight in the wrong cup" {
  tab = open_game()
  tab.click("Weight 6")
  lob(tab, into_a)
  tab.click("Hint")
  expect news(tab) == "The 6 doesn't belong in cup A. Tip it out."
  expect not tab.is_visible("Throw")
}

test "a hint's aim is dropped when the mobile moves" {
  tab = open_game()
  follow_hint(tab)
  tab.click("Hint")
  expect tab.is_visible("Throw")
  tab.click("Cup A")
  expect not tab.is_visible("Throw")
}

test "a throw waits for the mobile to stop swinging" {
  tab = open_game()
  tab.click("Hint")
  tab.click("Throw")
  expect test_tabs.becomes_true(3s, () => cups(tab) == "3A B")
  tab.click("Hint")
  tab.click("Throw")
  wait(1s)
  expect tab.is_visible("Weight 6") and not tab.is_disabled("Weight 6")
  wait(3s)
  expect cups(tab) == "3A 6B"
}

test "the ledger reads right on a mobile of several arms" {
  tab = open_after(1)
  for _ in 0..2 { follow_hint(tab) }
  expect cups(tab) == "1A 2B C"
  expect tab.texts(css(".real")) == ["3 × 4 = 12 > 0 × 3 = 0", "1 × 2 = 2 = 2 × 1 = 2"]
  expect tab.texts(css(".ledger .chips")) == ["A B", "C", "A", "B"]
  expect tab.texts(css(".arm.balanced .distance")) == ["2", "1"]
}

test "clicking and typing at random breaks nothing" {
  set_time_limit(120s)
  tab = open_after(3)
  tab.run_random_steps(100)
}

test "the right weight too soon is a dead end, and a hint leads out of it" {
  tab = open_after(3)
  tab.click("Weight 3")
  lob(tab, Vector { x: 177.0, y: 164.0 })
  expect news(tab)
    == "Cup A caught the 3. Every empty cup is sheltered. Tap a full one to tip it out."
  expect tab.texts(css(".sheltered .letter")) == ["B", "C"]
  tab.click("Hint")
  expect news(tab).starts_with("The 3 is right for cup A, but it's too soon. Tip it out.")
  tab.click("Cup A")
  for _ in 0..3 { follow_hint(tab) }
  expect cups(tab) == "3A 2B 4C" and tab.count(css(".earned")) == 1
}

test "a forecast draws the cups where the catch then puts them" {
  tab = open_after(3)
  tab.click("Weight 3")
  tab.hover("Cup A")
  expect news(tab) == "The 3 in cup A would shelter B and C."
  expect tab.count(css(".ghost-mobile .umbrella")) == 2
  foreseen = tab.bounding_boxes(css(".ghost-mobile path.outline"))
  lob(tab, Vector { x: 177.0, y: 164.0 })
  for i, bowl in tab.bounding_boxes(css(".bowl")) {
    expect bowl.x.is_near(foreseen[i].x, 2.0) and bowl.y.is_near(foreseen[i].y, 2.0)
  }
}
