import test_tabs { BrowserTab, css, wait }
import ./vector { Vector }
import ./gallery { straight_exhibits }
import ./helpers {
  cups, follow_hint, into_a, let_go, lob, lob_weight, news, open_after, open_with_sound,
  then_into_b, throws_left, tray,
}

with test_tabs

test "following the hints wins every mobile in the collection, for two stars" {
  set_time_limit(120s)
  index = each(0..straight_exhibits.size)
  tab = open_after(index)
  answer = straight_exhibits[index].rig.mobile.answer
  for _ in answer { follow_hint(tab) }
  expect tab.texts(css(".cup .weight")) == answer.map(weight => "{weight}")
  expect news(tab) == "You won in {answer.size} throws, wasted none, and took a hint."
  expect tab.count(css(".earned")) == 2 and tab.is_disabled("Hint")
}

test "a hint points out a weight in the wrong cup" {
  tab = open_with_sound()
  tab.click("Weight 6")
  lob(tab, into_a)
  tab.click("Hint")
  expect news(tab) == "The 6 doesn't belong in cup A. Tip it out."
  expect not tab.is_visible("Throw")
}

test "with both weights in the wrong cups, the hints point out one and then the other" {
  tab = open_after(0)
  lob_weight(tab, 6, 395, 205)
  lob_weight(tab, 3, 510, 260)
  tab.click("Hint")
  expect news(tab)
    == "The 6 doesn't belong in cup A. Tip it out. It isn't level yet. Tap a cup to tip it out."
  tab.click("Cup A")
  tab.click("Hint")
  expect news(tab) == "The 3 doesn't belong in cup B. Tip it out."
}

test "a hint's aim is dropped when the mobile moves" {
  tab = open_with_sound()
  follow_hint(tab)
  tab.click("Hint")
  expect tab.is_visible("Throw")
  tab.click("Cup A")
  expect not tab.is_visible("Throw")
}

test "a throw waits for the mobile to stop swinging" {
  tab = open_with_sound()
  tab.click("Hint")
  tab.click("Throw")
  expect test_tabs.becomes_true(3s, () => cups(tab) == "3A B")
  tab.click("Hint")
  tab.click("Throw")
  wait(1s)
  expect tab.is_visible("Weight 6") and not tab.is_disabled("Weight 6")
  wait(3s)
  expect cups(tab) == "3A 6B"
}

type Meddling =
  | other_weight
  | digit
  | full_cup
  | empty_cup
  | hint
  | throw_again
  | aim
  | escape
  | help

fn meddle(tab: BrowserTab, meddling: Meddling) {
  match meddling {
    :other_weight => tab.click("Weight 4")
    :digit => tab.press("4")
    :full_cup => tab.press_in("Cup A", "enter")
    :empty_cup => tab.press_in("Cup C", "enter")
    :hint => tab.click("Hint")
    :throw_again => tab.press("t")
    :aim => tab.press("up")
    :escape => tab.press("escape")
    :help => {
      tab.click("How to play")
      tab.press("escape")
    }
  }
}

test "a throw is charged once, to its own weight, whatever is pressed while it waits or flies" {
  set_time_limit(120s)
  tab = open_after(1)
  tab.click("Hint")
  tab.click("Throw")
  expect test_tabs.becomes_true(3s, () => cups(tab) == "1A B C")

  // The hint's lob for the 2 is caught, unless the aim is moved well off it.
  is_a_miss = each(false, true)
  tab.click("Hint")
  if is_a_miss {
    for _ in 0..5 { tab.press("shift+down") }
  }

  tab.click("Throw")
  is_flying = each(false, true)
  if is_flying { expect test_tabs.becomes_true(3s, () => tray(tab) == "4") }
  expect (tray(tab), throws_left(tab)) == (if is_flying { "4" } else { "2 4" }, "8")
  meddle(tab, Meddling.all[each(0..Meddling.all.size)])
  wait(5s)
  expect (cups(tab), tray(tab)) == if is_a_miss { ("1A B C", "2 4") } else { ("1A 2B C", "4") }
  expect throws_left(tab) == "7" and tab.count(css(".mark")) == 0
}

test "a hint that's asked for during a throw isn't given, and costs no star" {
  tab = open_with_sound()
  let_go(tab, into_a)
  wait(200ms)
  tab.click("Hint")
  wait(4s)
  lob(tab, then_into_b)
  expect news(tab) == "You won in 2 throws, wasted none, and took no hint."
}

test "clicking and typing at random breaks nothing" {
  set_time_limit(120s)
  tab = open_after(3)
  tab.run_random_steps(100)
}

test "the right weight too soon is a dead end, and a hint leads out of it" {
  tab = open_after(3)
  tab.click("Weight 3")
  lob(tab, Vector { x: 177.0, y: 164.0 })
  expect news(tab)
    == "Cup A caught the 3. Every empty cup is sheltered. Tap a full one to tip it out."
  expect tab.texts(css(".sheltered .letter")) == ["B", "C"]
  tab.click("Hint")
  expect news(tab).starts_with("The 3 is right for cup A, but it's too soon. Tip it out.")
  tab.click("Cup A")
  for _ in 0..3 { follow_hint(tab) }
  expect cups(tab) == "3A 2B 4C" and tab.count(css(".earned")) == 1
}

test "a forecast draws the cups where the catch then puts them" {
  tab = open_after(3)
  tab.click("Weight 3")
  tab.hover("Cup A")
  expect news(tab) == "The 3 in cup A would shelter B and C."
  expect tab.count(css(".ghost-mobile .umbrella")) == 2
  foreseen = tab.bounding_boxes(css(".ghost-mobile path.outline"))
  lob(tab, Vector { x: 177.0, y: 164.0 })
  for i, bowl in tab.bounding_boxes(css(".bowl")) {
    expect bowl.x.is_near(foreseen[i].x, 2.0) and bowl.y.is_near(foreseen[i].y, 2.0)
  }
}

// Asks for a hint, expects these words, and does as they say.
fn expect_hint(tab: BrowserTab, sentence: Str) {
  tab.click("Hint")
  if sentence.starts_with("Tip") {
    expect news(tab).starts_with(sentence) and not tab.is_visible("Throw")
    tab.click("Cup {sentence.words().list()[6]}")
  } else {
    expect news(tab) == "{sentence} It's aimed for you."
    tab.click("Throw")
  }

  wait(4s)
}

test "the hints win Helping Hand in par, by way of a counterweight" {
  tab = open_after(12)
  for sentence in [
    "The 2 goes in cup C for now.", "The 4 goes in cup A next.", "The 3 goes in cup D next.",
    "Tip the 2 out of cup C next.", "The 2 goes in cup B next.", "The 5 goes in cup C next.",
  ] {
    expect_hint(tab, sentence)
  }

  expect news(tab) == "You won in 5 throws, wasted none, and took a hint."
  expect tab.count(css(".earned")) == 2
}

test "the hints go on from wherever the player has got to" {
  set_time_limit(120s)
  tab = open_after(12)
  lob_weight(tab, 4, 760, 300)
  for sentence in [
    "The 2 goes in cup C for now.", "Tip the 4 out of cup D next.", "The 4 goes in cup A next.",
    "The 3 goes in cup D next.", "Tip the 2 out of cup C next.", "The 2 goes in cup B next.",
    "The 5 goes in cup C next.",
  ] {
    expect_hint(tab, sentence)
  }

  expect news(tab) == "You won in 6 throws, wasted 1, and took a hint."
  expect tab.count(css(".earned")) == 1
}

test "on Out and Back, a weight goes in its own cup for now, and later for good" {
  tab = open_after(15)
  expect tab.texts(css(".sheltered .letter")) == ["C", "D", "E"] and throws_left(tab) == "12"
  for sentence in [
    "The 3 goes in cup A for now.", "The 2 goes in cup C next.", "Tip the 3 out of cup A next.",
    "The 6 goes in cup E next.", "The 3 goes in cup A next.", "The 4 goes in cup D next.",
    "The 5 goes in cup B next.",
  ] {
    expect_hint(tab, sentence)
  }

  expect news(tab) == "You won in 6 throws, wasted none, and took a hint."
}

test "Two Helpers takes two counterweights, and is the last mobile" {
  tab = open_after(19)
  expect tab.texts(css(".sheltered .letter")) == ["A", "B", "C"] and throws_left(tab) == "13"
  for sentence in [
    "The 4 goes in cup D for now.", "The 5 goes in cup E for now.", "The 2 goes in cup C next.",
    "Tip the 4 out of cup D next.", "Tip the 5 out of cup E next.", "The 6 goes in cup A next.",
    "The 4 goes in cup B next.", "The 9 goes in cup D next.", "The 5 goes in cup E next.",
  ] {
    expect_hint(tab, sentence)
  }

  expect news(tab) == "You won in 7 throws, wasted none, and took a hint."
  expect tab.texts(css(".choices button")) == ["Play again", "More mobiles"]
}
