import ./samples { first_setting, first_stall, pair, rig_of, second_setting }
import ./street { Fixture }

test "an awning slopes from its post to its tip, whichever way it opens" {
  rightward = first_setting.canvas(first_stall, 0, 11)
  expect (rightward.lip(), rightward.top(28)) == (28, 250)
  leftward = first_setting.canvas(Stall { ..first_stall, opens: :left }, 0, 11)
  expect (leftward.lip(), leftward.top(8)) == (8, 250)
}

test "level canvas drains to its tip, and raised canvas to its post" {
  stall = Stall { ..first_stall, opens: each(:left, :right) }
  expect Setting { ..first_setting, slope: 0 }.canvas(stall, 0, 11).lip()
    == 18 + 10 * stall.opens.step
  expect Setting { ..first_setting, slope: 1 }.canvas(stall, 0, 11).lip() == 18
}

test "a dial snaps to its steps and stops at its limits" {
  expect first_setting.turned(:height, 254, first_stall).height == 250
  expect first_setting.turned(:height, 255, first_stall).height == 260
  expect first_setting.turned(:reach, 99, first_stall).reach == 30
  expect first_setting.turned(:slope, -9, first_stall).slope == -5
  expect first_setting.turned(:bucket_column, 0, first_stall).bucket_column == 4
}

test "a bucket can't hang beyond its cord, in the goods or in a roll" {
  rig = pair()
  expect rig.with_setting(1, Setting { ..second_setting, bucket_column: 34 }) is not none
  expect rig.with_setting(1, Setting { ..second_setting, bucket_column: 33 }) is none
  expect rig.with_setting(1, Setting { ..second_setting, bucket_column: 55, bucket_height: 120 })
    is none
  expect rig.with_setting(1, Setting { ..second_setting, bucket_column: 47, bucket_height: 210 })
    is none
}

test "a rig needs one setting for each stall" {
  expect Rig.of(pair().street, [first_setting]) is none
}

test "a bucket that's lowered or raised into a gutter passes to its far side" {
  gutter = Fixture { kind: :gutter, left: 0, right: 10, left_top: 370, slope: 0 }
  rig = rig_of(Street { stalls: [first_stall], fixtures: [gutter] }, [first_setting])
  lowered = rig.turned(0, :bucket_height, 390) else panic("there's room under the gutter")
  expect lowered.settings[0].bucket_height == 360
  raised = lowered.turned(0, :bucket_height, 370) else panic("there's room over the gutter")
  expect raised.settings[0].bucket_height == 400
}

test "a bucket that's lowered onto the goods has nowhere to go" {
  rig = pair(second: Setting { ..second_setting, bucket_column: 55, bucket_height: 130 })
  expect rig.turned(1, :bucket_height, 120) is none
}
