import ./awning { Stop }
import ./rig { Setting }
import ./samples {
  first_setting, first_stall, pair, rig_of, second_setting, second_stall, weathered,
}
import ./street { Fixture, Stall, Street }

// Counts the drops that leave the cloud over these columns, without running a storm.
fn rain_over(left: Int, right: Int) -> Int {
  var drops = 0
  for column in left..=right {
    for tick in 4 * (column + 1)..=640 {
      if tick % 16 == beat(column) { drops += 1 }
    }
  }

  drops
}

test "the first awning's runoff opens the second before the rain is over it" {
  storm = weathered(pair())
  expect storm.awnings.map(awning => awning.length) == [20, 14]
  expect storm.buckets[1].released_at is some(tick) and tick < 4 * second_stall.post
  expect storm.hits.is_empty() and storm.drained == rain_over(0, 139)
}

test "a bucket that stays dry leaves its awning shut, and every drop over the goods hits them" {
  sheltered = Setting { ..second_setting, bucket_column: 34, bucket_height: 100 }
  storm = weathered(pair(second: sheltered))
  expect storm.buckets[1].caught == 0 and storm.awnings[1].length == 1
  expect (storm.wetness(0), storm.wetness(1)) == (0, rain_over(50, 59))
}

test "an awning that ends over its goods pours all that it catches on them" {
  storm = weathered(pair(first: Setting { ..first_setting, reach: 12 }))
  expect storm.wetness(0) == rain_over(18, 29)
}

test "an awning stops in the last column before a sign" {
  sign = Fixture { kind: :sign("Bar"), left: 33, right: 40, left_top: 260, slope: 0, depth: 50 }
  storm = weathered(rig_of(Street { stalls: [first_stall], fixtures: [sign] }, [first_setting]))
  expect storm.scene.solids[0].right == 32
  expect storm.awnings[0].stop is some(Stop { obstacle: some(:fixture(0)), .. })
}

test "facing awnings block each other at one height, and pass at different ones" {
  facing = Stall { ..second_stall, left: 32, right: 38, post: 40, opens: :left, mark: 1 }
  street = Street { stalls: [Stall { ..first_stall, mark: 16 }, facing] }
  left = Setting { ..first_setting, slope: 0 }
  right = Setting { ..left, bucket_column: 26 }

  blocked = weathered(rig_of(street, [left, right]))
  expect blocked.awnings.map(awning => awning.stop?.obstacle) == [:awning(1), :awning(0)]
  expect blocked.scene.solids[0].right + 1 == blocked.scene.solids[1].left

  passed = weathered(rig_of(street, [left, Setting { ..right, height: 290 }]))
  expect passed.awnings.map(awning => awning.length) == [20, 20]
}

// Its tip is in column 62, and the second stall's goods are under its last 1.3 m.
fn highest_awning() -> Rig {
  tall = Stall { ..first_stall, post_height: 400, longest_reach: 45 }
  rig_of(Street { stalls: [tall, second_stall] }, [
    Setting { ..first_setting, height: 400, slope: 5, reach: 45 },
    second_setting,
  ])
}

test "canvas that rises into the cloud catches all the rain of its columns" {
  storm = weathered(highest_awning())
  expect storm.scene.solids[0].top(62) == 620 and storm.awnings[1].length == 1
  expect storm.hits.is_empty() and storm.drained == rain_over(0, 139)
}

test "rain starts higher only where canvas is in the cloud" {
  solids = weathered(highest_awning()).scene.solids
  expect [17, 50, 51, 62, 63].map(column => rains_start(solids, column))
    == [564, 564, 565, 620, 564]
}
