import test_tabs { css, open_tab }
import ./helpers { follow_hint, open_after }

with test_tabs

test "a win raises only its own mobile's stars, and lowers none that another tab has just saved" {
  (stored, kept) = each((1, 2), (2, 2), (3, 3))
  tab = open_after(0)
  follow_hint(tab)
  tab.store(
    :local,
    "progress",
    `{"stars":{"Monsoon":3,"First Pair":` + "{stored}}}",
    is_heard: each(true, false),
  )
  follow_hint(tab)
  expect tab.count(css(".earned")) == 2
  expect tab.stored(:local, "progress") == `{"stars":{"Monsoon":3,"First Pair":` + "{kept}}}"
}

test "two tabs that win at the same time both keep their stars" {
  first = open_after(1)
  second = open_tab("/")
  second.set_frame_rate(10)
  second.click("Mobiles")
  second.click("Shy Red")
  for _ in 0..3 {
    second.click("Hint")
    second.click("Throw")
    follow_hint(first)
  }

  for tab in [first, second] {
    tab.click("Mobiles")
    expect tab.texts(css(".total")) == ["5 of 36 stars"]
  }
}

test "one damaged entry in the saved progress doesn't cost the other stars" {
  tab = open_after(1)
  tab.store(:local, "progress", `{"stars":{"First Pair":3,"Monsoon":4,"Shy Red":2}}`)
  tab.reload()
  tab.click("Mobiles")
  expect tab.texts(css(".total")) == ["5 of 36 stars"]
}
