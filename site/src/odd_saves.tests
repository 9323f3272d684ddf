// Kept games that are old, spoiled or missing, and a browser that has no room for one.
import test_tabs { BrowserTab, css, role }
import ./helpers {
  begin_helping_hand, choose_mobile, cups, follow_hint, marks, news, open_after, throws_left, title,
}

with test_tabs

// What `begin_helping_hand` leaves in the browser, but for its stamp, which older saves lack.
const kept_text =
  `{"title":"Helping Hand","loads":[0,0,2,0],"throws_left":9,"was_hinted":false,"marks":[4,0,0,0]}`

fn expect_a_fresh_start(tab: BrowserTab, kept: Str?) {
  stars = tab.stored(:local, "progress")
  tab.store(:local, "game", kept)
  tab.reload()
  expect (title(tab), throws_left(tab)) == ("Helping Hand", "11")
  expect (cups(tab), marks(tab)) == ("A B C D", "")
  expect news(tab) == "Drag to where the lob should peak, and let go."
  tab.click("Mobiles")
  expect tab.texts(css(".total"))[0] == "12 of 36 stars"
  expect tab.stored(:local, "progress") == stars
}

test "a game that was kept with no stamp is picked up, and can be cleared" {
  tab = open_after(12)
  tab.store(:local, "game", kept_text)
  tab.reload()
  expect (cups(tab), marks(tab), throws_left(tab)) == ("A B 2C D", "4A", "9")
  choose_mobile(tab, "Monsoon")
  tab.reload()
  expect (cups(tab), marks(tab), throws_left(tab)) == ("A B C D", "", "11")
}

test "a kept game that's spoiled or missing is ignored, and costs no star" {
  set_time_limit(120s)
  tab = begin_helping_hand()
  expect tab.stored(:local, "game")?.cut_text(`,"stamp":`).0 == kept_text.strip_suffix("}")
  for spoiled in [
    kept_text.replace("]}", ""),
    kept_text.replace("Helping Hand", "Helping Foot"),
    kept_text.replace("[0,0,2,0]", "[0,0,9,0]"),
    kept_text.replace("[0,0,2,0]", "[0,2,2,0]"),
    kept_text.replace(":9", ":12"),
    "",
    "null",
    "[".repeat(100_000) + "]".repeat(100_000),
  ] {
    expect_a_fresh_start(tab, spoiled)
  }

  expect_a_fresh_start(tab, none)
}

const odd_values = [
  "-1", "2.5", "1e99", "9007199254740993", "9223372036854775807", "-9223372036854775808", "null",
  `"2"`, "[]",
]

test "no odd value in a kept game stops the page from opening" {
  set_time_limit(120s)
  tab = open_after(12)
  surprise =
    `{"title":"Untitled No. 12","recipe":{"order":{"surprise":["large",12]},"seed":12000099},`
      + `"loads":[0,0,0,0,0,0],"throws_left":11,"was_hinted":false,"marks":[0,0,0,0,0,0]}`
  tab.store(:local, "game", surprise)
  tab.reload()
  expect (title(tab), throws_left(tab)) == ("Untitled No. 12", "11")

  odd = odd_values[each(0..odd_values.size)]
  for number in ["2", "9", "4"] { expect_a_fresh_start(tab, kept_text.replace(number, odd)) }
  expect_a_fresh_start(tab, surprise.replace("12000099", odd))
  expect_a_fresh_start(tab, surprise.replace("12]", "{odd}]"))
}

test "if the browser won't store the game, it plays as usual, and no older position comes back" {
  tab = open_after(1)
  was_kept = each(false, true)
  tab.set_storage_full(not was_kept)
  follow_hint(tab)
  tab.set_storage_full(true)
  follow_hint(tab)
  expect (cups(tab), news(tab)) == ("1A 2B C", "Cup B caught the 2.")
  expect tab.count(role(:alert)) == 0
  tab.reload()
  expect (title(tab), cups(tab), throws_left(tab)) == ("Small Family", "A B C", "9")

  // A setting that can't be saved does raise a notice.
  tab.click("Sound")
  expect tab.count(role(:alert)) == 1
}
