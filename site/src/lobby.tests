import clock { FakeClock }
import test_tabs { BrowserTab, becomes_true, css, wait }
import ./helpers {
  another_tab, at_nothing, choose_mobile, cups, finish_helping_hand, follow_hint, lend_a_hand, lob,
  ninth_of_january, open_after, open_with_sound, pencil, throws_left, title, tray,
}

with test_tabs

test "the lobby shows the stars that have been won, and opens any mobile" {
  tab = open_after(2)
  for _ in 0..3 { follow_hint(tab) }
  tab.click("Mobiles")
  expect tab.texts(css(".total")) == ["4 of 36 stars", "0 of 24 stars"]
  expect tab.attribute("Shy Red", "aria-description") == "3 cups, 2 of 3 stars"
  expect tab.count(css(".exhibit .earned")) == 4
  tab.click("Constellation")
  expect title(tab) == "Constellation"
  expect (tray(tab), throws_left(tab)) == ("1 2 3 4 5 8 9", "13")
}

test "changing to a smaller mobile in the middle of a throw leaves nothing behind" {
  tab = open_after(11)
  tab.press_in("Cup G", "enter")
  follow_hint(tab)
  tab.click("Hint")
  tab.click("Throw")
  wait(200ms)
  choose_mobile(tab, "First Pair")
  wait(4s)
  expect (tray(tab), cups(tab), throws_left(tab)) == ("3 6", "A B", "8")
  expect tab.count(css(".mark")) == 0
}

test "today's mobile can be won, and its stars are kept" {
  tab = open_with_sound()
  choose_mobile(tab, "Today's mobile")
  expect tab.count(css(".cup")) == 5
  for _ in 0..5 { follow_hint(tab) }
  tab.click("More mobiles")
  expect tab.count(css(".orders .earned")) == 2
  expect tab.texts(css(".total")) == ["0 of 36 stars", "0 of 24 stars"]
}

// A test begins at 09:00 UTC on 1 March 2027. commission.tests pins the mobiles for both dates.
test "the page builds the pinned mobile for the player's own date, in any language" {
  (zone, language, date, weights, distances, seal) = each(
    ("Europe/London", "en", "2027-03-01", "1 2 3 7 8", "3 4 4 2 1 3 2 7", "712.4"),
    ("Asia/Tokyo", "ar-EG", "2027-03-01", "1 2 3 7 8", "3 4 4 2 1 3 2 7", "712.4"),
    ("Pacific/Honolulu", "en", "2027-02-28", "2 3 4 5 7", "6 8 7 5 3 2 5 4", "353.0"),
  )
  tab = test_tabs.open_blank_tab()
  tab.set_time_zone(zone)
  tab.set_language(language)
  tab.visit("/")
  choose_mobile(tab, "Today's mobile")
  expect title(tab) == "Daily, {date}"
  expect (tray(tab), tab.texts(css(".distance")).join(" ")) == (weights, distances)
  expect tab.attribute(css(".stage > .weight"), "transform") == "translate({seal} 655.0)"
}

test "a surprise has the size that was asked for, and can be won" {
  tab = open_with_sound()
  choose_mobile(tab, "Small surprise")
  expect tab.count(css(".cup")) == 4
  expect not tab.is_visible("The collection")
  for _ in 0..4 { follow_hint(tab) }
  expect tab.is_visible("Perfectly level") and tab.count(css(".earned")) == 2
}

test "closing the lobby calls off an order" {
  tab = open_with_sound()
  tab.click("Mobiles")
  tab.click("Large surprise")
  expect tab.is_visible("Bending the wire…")
  tab.click("Close")
  wait(10s)
  expect title(tab) == "First Pair"
}

test "choosing the mobile that's being played goes back to its game" {
  tab = open_after(1)
  pencil(tab, 4, "C")
  follow_hint(tab)
  choose_mobile(tab, "Small Family")
  expect (cups(tab), throws_left(tab)) == ("1A B C", "8")
  expect tab.texts(css(".mark text")) == ["4"]
}

type Detour = close | escape | same_mobile | called_off_order | help

fn take_detour(tab: BrowserTab, detour: Detour, own_button: Str) {
  tab.click(if detour == :help { "How to play" } else { "Mobiles" })
  match detour {
    :close | :help => tab.click("Close")
    :escape => tab.press("escape")
    :same_mobile => tab.click(own_button)
    :called_off_order => {
      tab.click("Large surprise")
      tab.click("Close")
    }
  }

  expect becomes_true(10s, () => tab.count(css("dialog")) == 0)
}

test "a visit to a dialog that picks no other mobile leaves the game and its marks as they were" {
  set_time_limit(120s)
  tab = open_after(1)
  own_button = each("Two by Two", "Today's mobile")
  choose_mobile(tab, own_button)
  follow_hint(tab)
  tab.press_in("Cup D", "enter")
  tab.click("Hint")
  expect tab.count(css(".mark")) == 1 and tab.count(css(".cup .weight")) == 1

  before = tab.screen()
  take_detour(tab, Detour.all[each(0..Detour.all.size)], own_button)
  wait(4s)
  expect tab.screen() == before
}

test "choosing the mobile that's just been won starts it again, and keeps the marks" {
  tab = open_after(0)
  tab.press_in("Cup A", "enter")
  for _ in 0..2 { follow_hint(tab) }
  choose_mobile(tab, "First Pair")
  expect (cups(tab), throws_left(tab)) == ("A B", "8") and tab.texts(css(".mark text")) == ["3"]
}

// A test begins at 23:00 on 1 March here.
fn open_before_midnight() -> BrowserTab {
  tab = test_tabs.open_blank_tab()
  tab.set_time_zone("Pacific/Kiritimati")
  tab.store(:local, "progress", `{"stars":{"First Pair":1,"Daily, 2027-03-01":3}}`)
  tab.visit("/")
  tab
}

test "a lobby that's left open past midnight offers the new day's mobile" {
  tab = open_before_midnight()
  tab.click("Mobiles")
  wait(61m)
  tab.click("Today's mobile")
  expect becomes_true(10s, () => tab.count(css("dialog")) == 0)
  expect title(tab) == "Daily, 2027-03-02"
}

test "the day's mobile and its stars go by the date now, whenever the lobby was opened" {
  tab = open_before_midnight()
  (before, after) = (each(0, 59, 61), each(0, 2, 70))
  wait(1m * before)
  tab.click("Mobiles")
  if each(false, true) { tab.hide() }
  wait(1m * after)
  tab.show()

  (date, stars) = if before + after < 60 { ("2027-03-01", 3) } else { ("2027-03-02", 0) }
  expect tab.count(css(".orders .earned")) == stars
  tab.click("Today's mobile")
  expect becomes_true(10s, () => title(tab) == "Daily, {date}")
}

test "a daily's caption is as true three days later as on its own day"
    with Clock = FakeClock { ms: ninth_of_january } {
  set_time_limit(120s)
  tab = open_after(1)
  choose_mobile(tab, "Today's mobile")
  lob(tab, at_nothing)
  caption = tab.texts(css(".placard p"))
  tab.close()
  wait(72h)

  later = another_tab()
  expect (title(later), throws_left(later)) == ("Daily, 2027-01-09", "10")
  expect later.texts(css(".placard p")) == ["One for each day, and the same for everyone."]
  expect later.texts(css(".placard p")) == caption
}

test "the counterweights are listed between the twelve and Made to order, and all are open" {
  tab = open_with_sound()
  tab.click("Mobiles")
  expect tab.texts(css("dialog h2")) == ["The collection", "Counterweights", "Made to order"]
  expect tab.texts(css("header + .cards ~ .cards .title")) == [
    "Helping Hand", "Stand-In", "Musical Chairs", "Out and Back", "Borrowed Time", "Understudy",
    "Long Way Round", "Two Helpers",
  ]

  tab.click("Two Helpers")
  expect (tray(tab), throws_left(tab)) == ("2 4 5 6 9", "13")
}

test "someone who has solved the twelve goes on to the counterweights, which have their own total" {
  set_time_limit(120s)
  tab = open_after(12)
  expect title(tab) == "Helping Hand"
  lend_a_hand(tab)
  finish_helping_hand(tab)
  expect tab.count(css(".earned")) == 3
  tab.click("Next mobile")
  expect title(tab) == "Stand-In"
  tab.reload()
  expect title(tab) == "Stand-In"
  tab.click("Mobiles")
  expect tab.texts(css(".total")) == ["12 of 36 stars", "3 of 24 stars"]
  expect tab.attribute("Helping Hand", "aria-description") == "4 cups, 3 of 3 stars"
}

test "a returning player opens on the first unsolved of all twenty, or else on First Pair" {
  (solved, opens_on) = each((11, "Constellation"), (19, "Two Helpers"), (20, "First Pair"))
  expect title(open_after(solved)) == opens_on
}
