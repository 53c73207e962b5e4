import ./markets { Market }
import ./rig { Rig }
import ./samples {
  Turn, first_setting, first_stall, pair, rig_of, second_setting, second_stall, tinkered, weathered,
}
import ./street { Stall, Street }

fn troubles(rig: Rig) -> List<(Int, Event)> {
  incidents_of(weathered(rig)).filter(it => it.is_trouble()).map(it => (it.stall, it.event))
}

test "a dry street has only its releases, in order" {
  end = weathered(pair())
  expect incidents_of(end).map(it => (it.event, some(it.tick)))
    == end.buckets.map(bucket => (Event.released, bucket.released_at))
}

test "a bucket that fills late is told apart from one that never fills" {
  slow = rig_of(Street { stalls: [Stall { ..first_stall, mark: 40 }] }, [
    Setting { ..first_setting, slope: 1 },
  ])
  expect troubles(slow) is [(0, :soaked(:late(0), _))]
  sheltered = Setting { ..second_setting, bucket_column: 34, bucket_height: 100 }
  expect troubles(pair(second: sheltered)) is [(1, :soaked(:unfilled, _))]
}

test "a short awning leaves a gap, and drips on the goods" {
  rig = rig_of(Street { stalls: [first_stall] }, [Setting { ..first_setting, reach: 8 }])
  expect troubles(rig) is [(0, :soaked(:runoff(:awning(0)), _)), (0, :soaked(:gap, _))]
}

test "water that outruns its awning is a spill" {
  over_the_roll = Setting { ..first_setting, bucket_column: 18 }
  rig = rig_of(Street { stalls: [first_stall] }, [over_the_roll])
  expect troubles(rig).any(trouble => trouble is (0, :soaked(:spill(0), _)))
}

test "rain that only a neighbor's awning could stop is blamed on the neighbor's bucket" {
  neighbor = Stall { ..first_stall, left: 19, right: 19, mark: 40 }
  beside = Stall { ..second_stall, left: 30, right: 35, post: 40, mark: 1 }
  rig = rig_of(Street { stalls: [neighbor, beside] }, [
    Setting { ..first_setting, slope: 1 },
    Setting { ..second_setting, bucket_column: 54, bucket_height: 400 },
  ])
  expect troubles(rig) is [(0, :soaked(:late(0), _)), (1, :soaked(:late(0), _))]
}

test "two awnings that block each other are one incident" {
  blockages = troubles(Market.dove_cot.puzzle().first_rig()).filter(it => it.1 is not :soaked(_, _))
  expect blockages == [(0, :blocked_each_other(1)), (2, :blocked(:fixture(3)))]
}

test "two awnings haven't blocked each other while one is still rolled up" {
  // The quick one stops against the slow one's roll, long before that's released.
  (slow, quick) = each((0, 1), (1, 0))
  var stalls = [first_stall, Stall { ..second_stall, post: 40, opens: :left }]
  level = Setting { ..first_setting, slope: 0, reach: 30 }
  stalls[slow].mark = 60
  stalls[quick].mark = 1

  end = weathered(rig_of(Street { stalls }, [level, Setting { ..level, bucket_column: 26 }]))
  blockage = incidents_of(end).first_where(it => it.event == :blocked_each_other(1))
  expect end.awnings[slow].length == 1
  expect blockage?.tick == end.awnings[slow].stop?.tick
}

test "an awning that's stopped by a neighbor that opened fully is blocked alone" {
  // The quick one opens to 5 columns, long before the slow one comes to meet it.
  (slow, quick) = each((0, 1), (1, 0))
  var stalls = [first_stall, Stall { ..second_stall, post: 40, opens: :left }]
  level = Setting { ..first_setting, slope: 0 }
  var settings = [level, Setting { ..level, bucket_column: 26 }]
  stalls[slow].mark = 60
  stalls[quick].mark = 1
  settings[quick].reach = 5

  blockages = troubles(rig_of(Street { stalls }, settings)).filter(it => it.1 is not :soaked(_, _))
  expect blockages == [(slow, :blocked(:awning(quick)))]
}

test "all that a bucket pours on the goods is runoff from that bucket" {
  overhead = Setting { ..first_setting, reach: 5, bucket_column: 26 }
  rig = rig_of(Street { stalls: [first_stall] }, [overhead])
  expect troubles(rig).has((0, :soaked(:runoff(:bucket(0)), weathered(rig).buckets[0].caught)))
}

test "whatever the rig, the incidents account for each stall's wetness" (
  market: Market,
  turns: List<Turn>,
) {
  set_time_limit(120s)
  end = weathered(tinkered(market.puzzle().first_rig(), turns))
  var blamed = List.filled(end.buckets.size, 0)
  for incident in incidents_of(end) {
    if incident.event is :soaked(_, drops) { blamed[incident.stall] += drops }
  }

  expect blamed == List.filled_by(blamed.size, stall => end.wetness(stall))
}
