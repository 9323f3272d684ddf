import ./gallery { counterweight_exhibits, straight_exhibits }
import ./shelter { tight_rig }

test "a weight is penciled on one cup at a time" {
  expect toggle_mark([0, 0, 0], 1, 4) == [0, 4, 0]
  expect toggle_mark([2, 4, 0], 0, 4) == [4, 0, 0]
  expect toggle_mark([2, 4, 0], 1, 4) == [2, 0, 0]
}

test "a mark lapses while its cup is full, or its weight is in another" {
  expect open_marks([1, 2, 6], [0, 0, 0]) == [1, 2, 6]
  expect open_marks([1, 2, 6], [2, 0, 0]) == [0, 0, 6]
}

test "a forecast lists just the cups that change" {
  closing = forecast(tight_rig(), [0, 0, 0], 0, 1)
  expect closing.opened.is_empty() and closing.closed == [2]
  opening = forecast(straight_exhibits[2].rig, [0, 0, 0], 1, 6)
  expect opening.opened == [0] and opening.closed.is_empty()
}

test "a tip-out's forecast lists the tipped cup only if that would be sheltered" {
  rig = counterweight_exhibits[0].rig
  (cup, opened, closed) = each((0, "[1]", "[0]"), (2, "[1]", "[]"), (3, "[]", "[]"))
  next = forecast_tip_out(rig, [4, 0, 2, 3], Size(cup))
  expect ("{next.opened}", "{next.closed}") == (opened, closed)
}
