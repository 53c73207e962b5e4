import ./rig { Setting }
import ./samples {
  any_street, first_setting, first_stall, pair, rig_of, second_setting, second_stall,
}
import ./solid { Side }
import ./street { Fixture, Stall, Street }

test "each awning and bucket drips on the first thing under it" {
  expect drips(pair()) == [
    Drip { from: :awning(0), onto: :bucket(1), column: 37, top: 199, bottom: 190 },
    Drip { from: :awning(1), onto: :road, column: 61, top: 181, bottom: 0 },
    Drip { from: :bucket(0), onto: :road, column: 5, top: 370, bottom: 0 },
    Drip { from: :bucket(1), onto: :road, column: 37, top: 160, bottom: 0 },
  ]
}

test "canvas that slopes back drips at its post, and a gutter at its low end" {
  gutter = Fixture { kind: :gutter, left: 10, right: 18, left_top: 200, slope: 1 }
  rig = rig_of(Street { stalls: [first_stall], fixtures: [gutter] }, [
    Setting { ..first_setting, slope: 1 },
  ])
  expect drips(rig).filter(drip => drip.from != Part.bucket(0)) == [
    Drip { from: :awning(0), onto: :fixture(0), column: 18, top: 294, bottom: 208 },
    Drip { from: :fixture(0), onto: :road, column: 10, top: 192, bottom: 0 },
  ]
}

test "a tip inside a bucket has no drip, and one that rests on its rim fills it" {
  sunk = pair(second: Setting { ..second_setting, bucket_height: 200 })
  expect obstacle_at_tip(sunk, 0) == Part.bucket(1) and obstacle_at_tip(sunk, 1) is none
  expect drips(sunk).map(drip => drip.from) == [:awning(1), :bucket(0), :bucket(1)]

  // Its underside is at 280 - 21 * 4 - 6.
  resting = pair(
    first: Setting { ..first_setting, height: 280, slope: -4, reach: 22 },
    second: Setting { ..second_setting, bucket_column: 39 },
  )
  expect obstacle_at_tip(resting, 0) is none
  expect drips(resting)[0]
    == Drip { from: :awning(0), onto: :bucket(1), column: 39, top: 190, bottom: 190 }
}

test "tips that are planned below the road would run into it, and drip on nothing" {
  long = Stall { ..first_stall, longest_reach: 45 }
  facing = Stall { ..second_stall, left: 90, right: 95, post: 98, opens: :left, longest_reach: 45 }
  diving = Setting { ..first_setting, height: 170, reach: each(34, 38, 45) }
  rig = rig_of(Street { stalls: [long, facing] }, [
    diving,
    Setting { ..diving, reach: 45, bucket_column: 100 },
  ])
  expect obstacle_at_tip(rig, 0) == Part.road and obstacle_at_tip(rig, 1) == Part.road
  expect drips(rig).map(drip => drip.from) == [:bucket(0), :bucket(1)]
}

test "a tip that rises into a sign is warned of either way round, and still drips at its post" {
  (opens, post, left) = each((Side.right, 18, 35), (Side.left, 40, 19))
  sign = Fixture { kind: :sign("OPEN"), left, right: left + 4, left_top: 350, slope: 0, depth: 40 }
  rig = rig_of(Street { stalls: [Stall { ..first_stall, opens, post }], fixtures: [sign] }, [
    Setting { ..first_setting, slope: 2, bucket_column: post - 5 * opens.step },
  ])
  expect obstacle_at_tip(rig, 0) == Part.fixture(0)
  expect drips(rig)[0] == Drip { from: :awning(0), onto: :road, column: post, top: 294, bottom: 0 }
}

// The note under the sliders relies on this.
test "however an awning is set, it drips on something or its tip is warned of" (seed: u64) {
  set_time_limit(120s)
  (_, start) = any_street(seed)
  stall = Int(seed % u64(start.settings.size))
  for slope in -5..=5 {
    rig = start.turned(stall, :slope, slope) else panic("a roll fits at any slope")
    expect obstacle_at_tip(rig, stall) is not none
      or drips(rig).any(drip => drip.from == Part.awning(stall))
  }
}
