import ./fairness { is_fair }
import ./gallery { exhibits }

fn finish(take order: Commission) -> Exhibit {
  for _ in 0..1000 {
    if order.work() is some(exhibit) { return exhibit }
  }

  panic("{order.title} took too long to find")
}

test "a surprise of each size is found, and is fair" {
  set_time_limit(120s)
  scale = Scale.all[each(0..3)]
  rig = finish(surprise(scale, each(1, 2, 9999))).rig
  expect rig.mobile.cup_count() == scale.cups and is_fair(rig)
}

test "a day always has the same mobile, and the next day has another" {
  today = time.Date.of(each(2027, 2999), 1, 9) else panic("that's a date")
  tomorrow = today.plus_days(1) else panic("so is that")
  expect finish(daily(today)) == finish(daily(today))
  expect finish(daily(today)).rig != finish(daily(tomorrow)).rig
}

test "a mobile with every cup always open needs no order" {
  expect not needs_an_order(exhibits[0].rig) and needs_an_order(exhibits[2].rig)
}
