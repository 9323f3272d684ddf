import test_tabs { css }
import ./helpers { at_nothing, lob, open_after, throws_left }

with test_tabs

test "on First Pair, the count of throws left is a warning from 3 down to its last" {
  tab = open_after(0)
  for left in reverse 1..=7 {
    lob(tab, at_nothing)
    expect throws_left(tab) == "{left}"
    expect tab.count(css(".tight strong")) == if left <= 3 { 1 } else { 0 }
  }

  expect tab.texts(css(".throws")) == ["1 throw left"]
}
