import test_tabs { css, wait }
import ./flight { Course, as_seen, is_inside }
import ./gallery { straight_exhibits }
import ./helpers {
  at_nothing, cups, follow_hint, into_a, let_go, looks, news, open_after, open_with_sound, sighting,
  throws_left, watch_lob,
}

with test_tabs

const at_the_arm = Vector { x: 360.0, y: 70.0 }

test "a weight that hits an arm fades and is told apart, and other lobs stay solid" {
  tab = open_with_sound()
  expect looks(watch_lob(tab, at_the_arm)) == "solid faded" and not sighting(tab).is_faded
  expect news(tab) == "Missed. The 3 hit an arm, and is back in the tray."
  expect (cups(tab), throws_left(tab)) == ("A B", "7")

  expect looks(watch_lob(tab, at_nothing)) == "solid"
  expect (news(tab), throws_left(tab)) == ("Missed. The 3 is back in the tray.", "6")

  // This one strikes the inside of the bowl.
  expect looks(watch_lob(tab, Vector { x: 536.0, y: 247.0 })) == "solid"
  expect (cups(tab), throws_left(tab)) == ("A 3B", "5")
}

// One lob at Small Family for each way that a flight can go: caught or not, knocked out by an arm,
// by a cup or by nothing, and after no rattle, some or too many.
fn lobs_of_each_kind(loads: [Int]) -> List<Vector> {
  rig = straight_exhibits[1].rig
  (course, pose) = (Course.through(rig, loads), rig.at_rest(loads))
  var kinds = Map<(Bool, Bool, Bool, Int), Vector>()
  for x in 100..800 {
    for y in 30..430 by 20 {
      peak = Vector { x: F64(x), y: F64(y) }
      flight = course.throw(peak)
      seen = as_seen(flight, pose, loads)
      knocks = if flight.knocks.size is 3..=4 { 2 } else { flight.knocks.size }
      kinds[(seen.landing == :missed, seen.out_at is none, seen.was_an_arm, knocks)] = peak
    }
  }

  kinds.values()
}

test "whatever it hits, a weight is faded in just the frames in which it's out of play" {
  set_time_limit(240s)
  (rig, weight, loads) = (straight_exhibits[1].rig, 2, [1, 0, 0])
  tab = open_after(1)

  // At this size a pixel is one of the picture's units, so the page throws exactly these lobs.
  tab.resize(1400, 936)
  peaks = lobs_of_each_kind(loads)
  expect peaks.size >= 9
  for peak in peaks {
    tab.click("Start over")
    follow_hint(tab)
    flight = Course.through(rig, loads).throw(peak)
    seen = as_seen(flight, rig.at_rest(loads), loads)
    for frame in watch_lob(tab, peak) {
      // A frame that isn't on the path is on the way back.
      step = flight.path.find_where(it => it.distance_to(frame.at) < 0.1) else flight.path.size
      expect frame.is_faded == (seen.out_at is some(knock) and step >= knock)
    }

    expect not sighting(tab).is_faded
    expect news(tab).starts_with("Missed. The {weight} hit an arm, and is back") == seen.was_an_arm
    expect news(tab).starts_with("Missed. The {weight} is back in the tray.")
      == (seen.landing == :missed and not seen.was_an_arm)
  }
}

test "a weight that rattles once too often is seen to come down outside its cup" {
  set_time_limit(240s)
  tab = open_after(0)
  tab.resize(1400, 936)
  tab.set_frame_rate(30)
  mouth = straight_exhibits[0].rig.at_rest([0, 0]).cups[0].mouth
  for y in [287.0, 288.0, 291.0] {
    frames = watch_lob(tab, Vector { x: 390.0, y }, frame: 33ms)
    expect looks(frames) == "solid faded" and not frames.any(frame => is_inside(frame.at, mouth))
    expect (news(tab), throws_left(tab)) == ("Missed. The 3 is back in the tray.", "7")
    tab.click("Start over")
  }

  expect looks(watch_lob(tab, Vector { x: 390.0, y: 286.0 })) == "solid" and cups(tab) == "3A B"
}

test "starting over while a weight is faded leaves the next one solid" {
  tab = open_with_sound()
  let_go(tab, at_the_arm)
  wait(1s)
  expect sighting(tab).is_faded
  tab.click("Start over")
  expect not sighting(tab).is_faded and looks(watch_lob(tab, into_a)) == "solid"
}

test "a weight bounces off a sheltered cup, and fades" {
  tab = open_after(10)
  expect tab.texts(css(".sheltered .letter")) == ["A", "D", "E"]
  tab.click("Weight 6")
  expect looks(watch_lob(tab, Vector { x: 125.0, y: 470.0 })) == "solid faded"
  expect (tab.count(css(".cup .weight")), throws_left(tab)) == (0, "11")
  expect news(tab) == "Cup A is sheltered. The 6 is back in the tray."
}
