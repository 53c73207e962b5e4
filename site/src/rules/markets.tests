import ./samples { Turn, rig_of, tinkered, weathered }

test "every street starts with somebody getting wet" {
  expect not weathered(each(Market.all).puzzle().first_rig()).hits.is_empty()
}

test "every street's answer keeps every stall dry" {
  puzzle = each(Market.all).puzzle()
  expect weathered(rig_of(puzzle.street, puzzle.answer)).hits.is_empty()
}

test "whatever the rig, the storm ends with all its water drained or on goods" (
  market: Market,
  turns: List<Turn>,
) {
  set_time_limit(120s)
  rig = tinkered(market.puzzle().first_rig(), turns)
  storm = weathered(rig)
  held = storm.buckets.sum(bucket => if bucket.is_released() { 0 } else { bucket.caught })
  expect storm.fallen == storm.drained + storm.hits.size + held

  // The canvas that the rain met is the one that each awning says it has let out.
  for index, awning in storm.awnings {
    expect awning.length <= rig.settings[index].reach
    expect storm.scene.solids[index] == rig.canvas(index, awning.length)
  }
}

// A search found these.
fn lean_settings(market: Market) -> List<Setting> {
  match market {
    :sani_abacha => [
      set(290, 22, -1, (26, 190)), set(340, 22, -1, (54, 260)), set(170, 20, 5, (90, 310)),
    ]
    :kroo_town => [
      set(250, 18, 0, (13, 240)), set(180, 12, 2, (35, 240)), set(190, 18, -2, (71, 270)),
      set(250, 18, 5, (95, 150)),
    ]
    :big_market => [
      set(340, 24, -1, (11, 310)), set(330, 24, -3, (72, 180)), set(230, 16, 2, (113, 190)),
    ]
    :dove_cot => [
      set(230, 18, 3, (19, 350)), set(250, 20, 4, (20, 250)), set(270, 12, 3, (92, 160)),
    ]
    :bombay => [
      set(300, 30, -1, (13, 370)), set(210, 10, 3, (13, 310)), set(270, 19, -5, (74, 140)),
      set(200, 17, 2, (99, 170)),
    ]
    :king_jimmy => [
      set(350, 22, -3, (8, 170)), set(250, 20, -2, (34, 280)), set(400, 22, -4, (69, 160)),
      set(280, 21, -2, (94, 310)), set(210, 15, 3, (115, 200)),
    ]
  }
}

test "every street's second star can be won, but not by copying its answer" {
  market = each(Market.all)
  puzzle = market.puzzle()
  lean = rig_of(puzzle.street, lean_settings(market))
  expect weathered(lean).hits.is_empty() and puzzle.stars(lean.total_reach()) == 2
  expect puzzle.stars(rig_of(puzzle.street, puzzle.answer).total_reach()) == 1
}

test "rain can't get through the highest canvas that a player can rig" {
  steep = set(400, 30, 5, (9, 380))
  rig = king_jimmy.first_rig().with_setting(0, steep) else panic("it fits")
  storm = weathered(rig)

  // The tip is 545 cm up, over column 41 of Foday's peppers.
  expect storm.scene.solids[0].right == 41 and storm.scene.solids[0].top(41) == 545
  expect storm.hits.count(hit => hit.column == 42 and hit.source is none) > 0
  expect storm.hits.count(hit => hit.column == 41 and hit.source is none) == 0
}
