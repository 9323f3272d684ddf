import ./gallery { straight_exhibits, tour }
import ./rig { blueprint }
import ./route { after_throwing_route }
import ./screening { has_room_and_route }

pub fn finish(take order: Commission) -> Exhibit {
  for _ in 0..1000 {
    if order.work() is some(exhibit) { return exhibit }
  }

  panic("{order.title} took too long to find")
}

test "a surprise of each size is found, has room, and is won by really throwing its route" {
  set_time_limit(120s)
  scale = Scale.all[each(0..3)]
  rig = finish(surprise(scale, each(1, 2, 9999))).rig
  expect rig.mobile.cup_count() == scale.cups and has_room_and_route(rig)
  expect needs_an_order(rig) and after_throwing_route(rig).stars() == 3
}

test "any day's mobile is found, has room, and is won by really throwing its route" (days: u16) {
  set_time_limit(120s)
  date = time.Date.of(2027, 1, 1)?.plus_days(days) else panic("that's a date")
  rig = finish(daily(date)).rig
  expect rig.mobile.cup_count() == 5 and has_room_and_route(rig)
  expect needs_an_order(rig) and after_throwing_route(rig).stars() == 3
}

test "a day always has the same mobile, and the next day has another" {
  today = time.Date.of(each(2027, 2999), 1, 9) else panic("that's a date")
  tomorrow = today.plus_days(1) else panic("so is that")
  expect finish(daily(today)) == finish(daily(today))
  expect finish(daily(today)).rig != finish(daily(tomorrow)).rig
}

const words_that_go_stale = [
  "today", "tonight", "tomorrow", "yesterday", "this morning", "this week",
]

// Any of these can be kept, and opened on some later day.
test "no mobile's title or caption counts on the day on which it's read" (
  days: u16,
  scale: Scale,
  number: SurpriseNumber,
) {
  date = time.Date.of(2027, 1, 1)?.plus_days(days) else panic("that's a date")
  placards = [daily(date), surprise(scale, number)].map(it => "{it.title} {it.caption}")
    + tour.map(it => "{it.title} {it.caption}")
  for placard in placards {
    expect not words_that_go_stale.any(word => placard.lower_ascii().contains(word))
  }
}

fn daily_blueprint(date: Str) -> Text {
  blueprint(finish(daily(time.Date.parse(date) else panic("{date} isn't a date"))).rig)
}

// A day's mobile is the first good draft from its seed, so a change to the workshop, the flight or
// the shelter could swap it. People with the old page and the new would then see different ones.
test "each day's mobile stays as it is" {
  expect daily_blueprint("2027-01-09") == """
    answer 6 9 3 5 1, arms ABC 3:9 DE, A 4:2 BC, B 1:3 C, D 1:5 E
    cords 133.3 79.8 63.9 115.5 and 251.0 214.4 221.8 244.5 196.7
    notch 35.7, hook 325.0, seal 750.8
    """

  // This one would be swapped if a slip that strikes the inside of a bowl counted toward a clear
  // lob.
  expect daily_blueprint("2027-01-11") == """
    answer 6 4 2 8 1, arms ABC 6:8 DE, A 2:2 BC, B 1:2 C, D 1:8 E
    cords 126.9 70.8 51.4 128.8 and 221.3 239.6 189.1 160.5 201.1
    notch 31.3, hook 325.0, seal 693.3
    """

  expect daily_blueprint("2027-02-28") == """
    answer 2 3 7 4 5, arms ABC 6:8 DE, AB 7:5 C, A 3:2 B, D 5:4 E
    cords 104.6 116.6 69.3 86.3 and 127.4 129.0 213.0 224.6 161.6
    notch 26.8, hook 503.6, seal 353.0
    """

  expect daily_blueprint("2027-03-01") == """
    answer 3 1 8 7 2, arms ABC 3:4 DE, AB 4:2 C, A 1:3 B, D 2:7 E
    cords 86.2 103.2 94.8 121.0 and 192.3 125.7 214.5 154.1 262.9
    notch 39.5, hook 390.8, seal 712.4
    """

  expect daily_blueprint("2028-02-29") == """
    answer 6 2 1 7 5, arms ABC 8:6 DE, A 2:4 BC, B 1:2 C, D 5:7 E
    cords 113.2 95.9 69.0 121.1 and 252.0 118.9 178.8 140.5 201.5
    notch 32.6, hook 401.1, seal 534.8
    """

  expect daily_blueprint("2999-12-31") == """
    answer 5 7 8 4 6, arms AB 9:6 CDE, A 7:5 B, C 5:4 DE, D 3:2 E
    cords 107.4 93.7 86.8 80.4 and 213.8 181.9 203.7 200.6 117.5
    notch 26.8, hook 503.6, seal 209.3
    """
}

test "a mobile with every cup always open needs no order" {
  expect not needs_an_order(straight_exhibits[0].rig) and needs_an_order(straight_exhibits[2].rig)
}

fn recipe_of(exhibit: Exhibit) -> Recipe { exhibit.recipe else panic("it was made to order") }

test "a daily or a surprise is made again from its recipe, just as it was" {
  set_time_limit(120s)
  date = time.Date.of(each(1969, 2027, 9999), 1, 9) else panic("that's a date")
  for order in [daily(date), surprise(:small, 1), surprise(:medium, 9999), surprise(:large, 12)] {
    exhibit = finish(order)
    expect recipe_of(exhibit).remake() == exhibit
  }
}

test "a recipe makes nothing from a seed that its search passed over, or would never have tried" {
  found = recipe_of(finish(surprise(:large, 12)))
  for seed in [found.seed - 1, 0, Int.min_value(), Int.max_value()] {
    expect Recipe { ..found, seed }.remake() is none
  }

  expect Recipe { ..found, order: :surprise(:large, each(11, 13)) }.remake() is none
}
