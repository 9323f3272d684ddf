import test_tabs { css, wait }
import ./helpers { cups, drag_to, into_a, lob, news, open_with_sound, throws_left }
import ./vector { Vector }

with test_tabs

test "doing as the demonstration says makes a catch, and it then goes away" {
  tab = open_with_sound()
  expect tab.attribute(css(".demonstration"), "transform") == "translate(375.4 241.3)"
  drag_to(tab, Vector { x: 375.4, y: 241.3 })
  expect tab.count(css(".demonstration")) == 1
  tab.pointer_up()
  wait(4s)
  expect cups(tab) == "3A B" and tab.count(css(".demonstration")) == 0
}

test "the README's first game goes as it says" {
  tab = open_with_sound()
  lob(tab, into_a)
  expect news(tab) == "Cup A caught the 3."
  tab.click("Hint")
  expect news(tab) == "The 6 goes in cup B next. It's aimed for you."
  tab.click("Throw")
  wait(4s)
  expect tab.is_visible("Perfectly level") and tab.count(css(".earned")) == 2
}

test "the game's keys do nothing while the help is open" {
  tab = open_with_sound()
  tab.click("Hint")
  tab.click("How to play")
  expect tab.has_text(css("dialog"), "You have 6 throws to spare.")
  tab.press("t")
  wait(4s)
  tab.press("escape")
  expect tab.count(css("dialog")) == 0 and throws_left(tab) == "8"
}

test "the help says that hitting an arm is a miss, and that a sheltered cup catches nothing" {
  tab = open_with_sound()
  tab.click("How to play")
  expect tab.has_text(css("dialog"), "Hitting an arm is a miss")
  expect tab.has_text(css("dialog"), "wears an umbrella is sheltered, and catches nothing")
}

test "the help explains counterweights, par and a tip-out's forecast" {
  tab = open_with_sound()
  tab.click("How to play")
  for words in [
    "Throw in a weight just to swing the mobile",
    "par, which is the fewest throws that can win",
    "or hold a finger on it, to see what tipping it out would do",
  ] {
    expect tab.has_text(css("dialog"), words)
  }
}
