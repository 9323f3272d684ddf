import test_tabs { BrowserTab, css, wait }
import ./helpers {
  at_nothing, cups, drag_to, into_a, let_go, lob, news, open_after, open_with_sound, point_to,
  throws_left, top_arm_dip, tray, wall,
}

with test_tabs

test "a catch moves the weight from the tray to the cup, and that end goes down" {
  tab = open_with_sound()
  expect (tray(tab), cups(tab), throws_left(tab)) == ("3 6", "A B", "8")
  expect top_arm_dip(tab) == 0.0
  lob(tab, into_a)
  expect (tray(tab), cups(tab), throws_left(tab)) == ("6", "3A B", "7")
  expect news(tab) == "Cup A caught the 3."

  // The arm is 210 long, and tilts by 15°.
  expect top_arm_dip(tab).is_near(-54.35, 0.01)
}

test "the weight that's picked is the one that's thrown" {
  tab = open_with_sound()
  tab.click("Weight 6")
  lob(tab, into_a)
  expect (tray(tab), cups(tab)) == ("3", "6A B")
}

test "a missed weight returns to the tray, costs one throw and leaves its trail" {
  tab = open_with_sound()
  lob(tab, at_nothing)
  expect (tray(tab), cups(tab), throws_left(tab)) == ("3 6", "A B", "7")
  expect news(tab) == "Missed. The 3 is back in the tray."
  expect tab.count(css(".last-miss")) == 1
  lob(tab, into_a)
  expect tab.count(css(".last-miss")) == 0
}

test "a click, or a drag that's brought back to the floor, throws nothing" {
  tab = open_with_sound()
  point_to(tab, into_a)
  tab.pointer_down()
  tab.pointer_up()
  drag_to(tab, into_a)
  expect tab.count(css(".guide")) == 1
  point_to(tab, Vector { x: 400.0, y: 720.0 })
  expect tab.count(css(".guide")) == 0
  tab.pointer_up()
  wait(4s)
  expect throws_left(tab) == "8"
}

test "the guide warns of a lob that's blocked on its way up" {
  tab = open_with_sound()
  drag_to(tab, into_a)
  expect tab.count(css(".blocked")) == 0
  point_to(tab, Vector { x: 250.0, y: 200.0 })
  expect tab.count(css(".blocked")) == 1
}

test "the guide marks a bounce off a sheltered cup, where the weight will touch it" {
  tab = open_after(10)
  drag_to(tab, Vector { x: 125.0, y: 470.0 })

  // A's mouth is at y = 496.1, and a weight's radius is 17.
  expect tab.attribute(css(".blocked"), "cy")?.to_float()?.is_near(479.1, 0.1) == true
}

test "while a weight is in the air, it can't be swapped and no other can be thrown" {
  tab = open_with_sound()
  let_go(tab, into_a)
  wait(300ms)
  expect tray(tab) == "6"
  tab.click("Weight 6")
  lob(tab, at_nothing)
  expect (cups(tab), throws_left(tab)) == ("3A B", "7")
}

test "a finger aims above itself, and a touch that's interrupted throws nothing" {
  tab = open_with_sound()
  scale = tab.bounding_box(wall()).width / 900.0
  for is_interrupted in [true, false] {
    tab.finger_down(wall(), 450.0 * scale, 740.0 * scale)
    tab.finger_move(wall(), into_a.x * scale, (into_a.y + 100.0) * scale)
    if is_interrupted { tab.cancel_touch() } else { tab.finger_up() }
    wait(4s)
  }

  expect (cups(tab), throws_left(tab)) == ("3A B", "7")
}

type Aiming = idle | by_keys | after_a_miss | pressing | dragging | dragging_on_floor | touching

// Gets the aim into one of its states, and returns whether the mouse is still held.
fn start_aiming(tab: BrowserTab, aiming: Aiming) -> Bool {
  match aiming {
    :idle => {}
    :by_keys => tab.press("down")
    :after_a_miss => {
      for key in ["down", "t"] { tab.press(key) }
      wait(4s)
    }
    :pressing => {
      point_to(tab, at_nothing)
      tab.pointer_down()
    }
    :dragging => drag_to(tab, at_nothing)
    :dragging_on_floor => drag_to(tab, Vector { x: 300.0, y: 720.0 })
    :touching => {
      tab.finger_down(wall(), 400.0, 600.0)
      tab.finger_move(wall(), 500.0, 400.0)
    }
  }

  aiming is :pressing | :dragging | :dragging_on_floor
}

test "however the player was aiming, a hint's throw is the next one made, and is caught" {
  set_time_limit(120s)
  tab = open_after(0)
  aiming = Aiming.all[each(0..Aiming.all.size)]
  is_held = start_aiming(tab, aiming)
  before = throws_left(tab).to_int() else panic("that's a number")
  tab.press("h")
  if is_held {
    if each(true, false) { point_to(tab, Vector { x: 700.0, y: 500.0 }) }
    tab.pointer_up()
  }

  if aiming == :touching { tab.finger_up() }
  tab.press("t")
  wait(4s)
  expect (cups(tab), throws_left(tab)) == ("3A B", "{before - 1}")
}
