import test_tabs { css, open_tab }

with test_tabs

test "the page opens on the first mobile, with its cups and distances" {
  tab = open_tab("/")
  expect tab.texts(css("h2")) == ["First Pair"]
  expect tab.texts(css(".letter")) == ["A", "B"]
  expect tab.texts(css(".distance")) == ["2", "1"]
}

test "turning the sound off is remembered" {
  tab = open_tab("/")
  expect tab.attribute("Sound", "aria-pressed") == "true"
  tab.click("Sound")
  tab.reload()
  expect tab.attribute("Sound", "aria-pressed") == "false"
}
