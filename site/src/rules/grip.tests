import ./samples { first_setting, first_stall }

test "a grip that's picked up and not moved changes nothing" {
  setting = Setting { ..first_setting, slope: each(-5, 0, 3) }
  expect each(Grip.all).dragged(setting, first_stall, 0, 0) == setting
}

test "a tip follows the pointer, whichever way its awning opens" {
  stall = Stall { ..first_stall, opens: each(:left, :right) }

  // The tip starts 95 cm under the roll, and ends 48 cm under it and 24 columns away.
  dragged = Grip.tip.dragged(first_setting, stall, 50 * stall.opens.step, 47)
  expect dragged == Setting { ..first_setting, reach: 25, slope: -2 }
  expect Grip.tip.spot(dragged, stall) == Spot { column: 18 + 24 * stall.opens.step, height: 249 }
}
