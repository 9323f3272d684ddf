import random
import test_tabs { BrowserTab, css }
import ./gallery { straight_exhibits }
import ./helpers { another_tab, choose_mobile, follow_hint, open_after, open_with_sound }

with test_tabs

test "a win raises only its own mobile's stars, and lowers none that another tab has just saved" {
  (stored, kept) = each((1, 2), (2, 2), (3, 3))
  tab = open_after(0)
  follow_hint(tab)
  tab.store(
    :local,
    "progress",
    `{"stars":{"Monsoon":3,"First Pair":` + "{stored}}}",
    is_heard: each(true, false),
  )
  follow_hint(tab)
  expect tab.count(css(".earned")) == 2
  expect tab.stored(:local, "progress") == `{"stars":{"Monsoon":3,"First Pair":` + "{kept}}}"
}

test "two tabs that win at the same time both keep their stars" {
  first = open_after(1)
  second = another_tab()
  choose_mobile(second, "Shy Red")
  for _ in 0..3 {
    second.click("Hint")
    second.click("Throw")
    follow_hint(first)
  }

  for tab in [first, second] {
    tab.click("Mobiles")
    expect tab.texts(css(".total")) == ["5 of 36 stars", "0 of 24 stars"]
  }
}

test "saved progress that can't be read is treated as none" {
  tab = open_with_sound()
  tab.store(:local, "progress", `{"stars":{"First Pair":99}}`)
  tab.reload()
  tab.click("Mobiles")
  expect tab.texts(css(".total")) == ["0 of 36 stars", "0 of 24 stars"]
}

test "one damaged entry in the saved progress doesn't cost the other stars" {
  tab = open_after(1)
  tab.store(:local, "progress", `{"stars":{"First Pair":3,"Monsoon":4,"Shy Red":2}}`)
  tab.reload()
  tab.click("Mobiles")
  expect tab.texts(css(".total")) == ["5 of 36 stars", "0 of 24 stars"]
}

const damage = ["4", "-1", "2.5", `"3"`, "null", "true", "[3]", `{"best":3}`, "1e99"]

// Each of the twelve is given either some stars or the damage, at random.
test "every entry that can be read is shown, and outlasts the next win" {
  set_time_limit(120s)
  kind = each(0..damage.size)
  var rng = random.new(kind), entries = List<Text>(), intact = Map<Text, Int>()
  for exhibit in straight_exhibits {
    stars = rng.between(1, 3)
    is_damaged = rng.chance(0.3)
    written = if is_damaged { damage[kind] } else { "{stars}" }
    entries.push("{json.quote(exhibit.title)}:{written}")
    if not is_damaged { intact[exhibit.title] = stars }
  }

  tab = open_after(1)
  tab.store(:local, "progress", `{"stars":{` + entries.join(",") + "}}")
  expect stars_after_reload(tab)
    == straight_exhibits.map(exhibit => intact.get(exhibit.title) else 0)
  tab.click("First Pair")
  for _ in 0..2 { follow_hint(tab) }
  intact["First Pair"] = max(2, intact.get("First Pair") else 0)
  expect stars_after_reload(tab)
    == straight_exhibits.map(exhibit => intact.get(exhibit.title) else 0)
}

// What the lobby shows for each of the twelve.
fn stars_after_reload(tab: BrowserTab) -> List<Int> {
  tab.reload()
  tab.click("Mobiles")
  straight_exhibits.map(exhibit => tab.count(css(".exhibit[aria-label='{exhibit.title}'] .earned")))
}

// A browser has no lock on its storage, so another tab's save can be based on what was there
// before.
test "a win outlasts another tab's save that missed it" {
  tab = open_after(1)
  for _ in 0..3 { follow_hint(tab) }
  tab.store(:local, "progress", `{"stars":{"First Pair":1,"Shy Red":3}}`)
  expect stars_after_reload(tab)[..3] == [1, 2, 3]
}

// The other tab's save is based on any one of this tab's, and adds a better or a worse win.
test "after overlapping saves, each mobile has the best that either tab won on it" {
  set_time_limit(120s)
  tab = open_after(1)
  var saves = [tab.stored(:local, "progress")].filter_map(it => it)
  for title in ["Small Family", "Shy Red"] {
    for _ in 0..3 { follow_hint(tab) }
    saves.push(tab.stored(:local, "progress") else panic("{title} is saved"))
    tab.click("Next mobile")
  }

  (title, stars) = (straight_exhibits[each(1, 2, 3)].title, each(1, 3))
  var theirs = json.decode<Progress>(saves[each(0..3)])
  theirs.stars[title] = max(stars, theirs.stars.get(title) else 0)
  tab.store(:local, "progress", json.encode(theirs))
  expect stars_after_reload(tab)[..4] == List.filled_by(4, i => {
    max([1, 2, 2, 0][i], if straight_exhibits[i].title == title { stars } else { 0 })
  })
}
