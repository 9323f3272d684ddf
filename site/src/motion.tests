import test_tabs
import ./helpers { at_nothing, cups, looks, news, open_game, sighting, throws_left, watch_lob }

with test_tabs

const at_the_arm = Vector { x: 360.0, y: 70.0 }

test "a weight that hits an arm fades and is told apart, and other lobs stay solid" {
  tab = open_game()
  expect looks(watch_lob(tab, at_the_arm)) == "solid faded" and not sighting(tab).is_faded
  expect news(tab) == "Missed. The 3 hit an arm, and is back in the tray."
  expect (cups(tab), throws_left(tab)) == ("A B", "7")

  expect looks(watch_lob(tab, at_nothing)) == "solid"
  expect (news(tab), throws_left(tab)) == ("Missed. The 3 is back in the tray.", "6")

  // This one strikes the inside of the bowl.
  expect looks(watch_lob(tab, Vector { x: 536.0, y: 247.0 })) == "solid"
  expect (cups(tab), throws_left(tab)) == ("A 3B", "5")
}
