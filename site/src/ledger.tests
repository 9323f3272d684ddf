import test_tabs { css }
import ./helpers { cups, follow_hint, into_a, lob, open_after, open_with_sound, then_into_b }

with test_tabs

test "the ledger follows each catch, and marks an arm only once it holds level" {
  tab = open_with_sound()
  expect tab.texts(css(".real")) == ["0 × 2 = 0 = 0 × 1 = 0"]
  expect tab.count(css(".balanced")) == 0
  lob(tab, into_a)
  expect tab.texts(css(".real")) == ["3 × 2 = 6 > 0 × 1 = 0"]
  expect tab.attribute(css(".beam"), "style")?.contains("rotate: -15deg") == true
  lob(tab, then_into_b)
  expect tab.texts(css(".real")) == ["3 × 2 = 6 = 6 × 1 = 6"]
  expect tab.count(css("li.balanced")) == 1 and tab.count(css(".arm.balanced")) == 1
}

test "the ledger reads right on a mobile of several arms" {
  tab = open_after(1)
  for _ in 0..2 { follow_hint(tab) }
  expect cups(tab) == "1A 2B C"
  expect tab.texts(css(".real")) == ["3 × 4 = 12 > 0 × 3 = 0", "1 × 2 = 2 = 2 × 1 = 2"]
  expect tab.texts(css(".ledger .chips")) == ["A B", "C", "A", "B"]
  expect tab.texts(css(".arm.balanced .distance")) == ["2", "1"]
}

test "pencil marks are added up once they complete an arm, apart from the real sums" {
  tab = open_with_sound()
  tab.click("Cup B")
  expect tab.count(css(".penciled")) == 0
  tab.click("Weight 6")
  tab.click("Cup A")
  expect tab.texts(css(".penciled")) == ["In pencil: 6 × 2 = 12 > 3 × 1 = 3"]
  expect tab.texts(css(".real")) == ["0 × 2 = 0 = 0 × 1 = 0"]
}

test "a penciled sum counts the weights that are really there too" {
  tab = open_with_sound()
  lob(tab, into_a)
  tab.click("Cup B")
  expect tab.texts(css(".penciled")) == ["In pencil: 3 × 2 = 6 = 6 × 1 = 6"]
}
