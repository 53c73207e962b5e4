import ./samples { Turn, rig_of, tinkered, weathered }

test "every street starts with somebody getting wet" {
  expect not weathered(each(Market.all).puzzle().first_rig()).hits.is_empty()
}

test "every street's answer keeps every stall dry" {
  puzzle = each(Market.all).puzzle()
  expect weathered(rig_of(puzzle.street, puzzle.answer)).hits.is_empty()
}

test "whatever the rig, the storm ends with all its water drained or on goods" (
  market: Market,
  turns: List<Turn>,
) {
  set_time_limit(120s)
  rig = tinkered(market.puzzle().first_rig(), turns)
  storm = weathered(rig)
  held = storm.buckets.sum(bucket => if bucket.is_released() { 0 } else { bucket.caught })
  expect storm.fallen == storm.drained + storm.hits.size + held

  // The canvas that the rain met is the one that each awning says it has let out.
  for index, awning in storm.awnings {
    expect awning.length <= rig.settings[index].reach
    expect storm.scene.solids[index] == rig.canvas(index, awning.length)
  }
}
