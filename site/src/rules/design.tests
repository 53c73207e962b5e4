import ./samples { any_street, lean_rig }

test "each of the six can be copied exactly" {
  market = each(Market.all)
  expect Design.of(market).rigged(market.puzzle().start) == market.puzzle().first_rig()
}

// Sani Abacha Street with the lean rig, after a change.
fn changed(change: fn(edit Design)) -> Rig {
  var design = Design.of(:sani_abacha)
  change(edit design)
  design.rigged(lean_rig())
}

test "a gutter that runs left is highest at its right end" {
  gutter = changed(it => it.fixtures[0].shape = :gutter(:left)).street.fixtures[1].solid(1)
  expect (gutter.top(12), gutter.top(27), gutter.lip()) == (345, 360, 12)
}

test "each flaw is given its own reason" {
  expect changed(it => it.name = "") fails Flaw.name_size
  expect changed(it => it.stalls[1].trader = "ɛ".repeat(21)) fails Flaw.name_size
  expect changed(it => it.stalls[1].trader = "ɛ".repeat(20)).settings.size == 3
  expect changed(it => it.pace = 7) fails Flaw.beyond(:pace)
  expect changed(it => it.stalls[0].post_height = 345) fails Flaw.beyond(:post_height)
  expect changed(it => it.stalls[0].longest_reach = 46) fails Flaw.beyond(:longest_reach)
  expect changed(it => it.stalls[2].left = 124) fails Flaw.goods_outside("Isatu")
  expect changed(it => it.stalls[0].left = 2) fails Flaw.post_outside("Fatmata")
  expect changed(it => it.fixtures[0].left = 125) fails Flaw.fixture_outside
  expect changed(it => it.stalls.swap(0, 1)) fails Flaw.jumbled
  expect changed(it => it.stalls[2].color = 0) fails Flaw.jumbled
  expect changed(it => it.stalls.remove(2)) fails Flaw.misfit(_, :miscounted)
  expect changed(it => it.stalls[1].longest_reach = 22) fails Flaw.misfit(
    _,
    :past_limit(1, :reach, 23),
  )
  expect changed(it => it.fixtures[0].top = 300) fails Flaw.misfit(
    _,
    :overlap(:fixture(1), :bucket(0)),
  )
}

test "the highest post can have the longest reach" {
  rig = changed(it => {
    it.stalls[0].post_height = 400
    it.stalls[0].longest_reach = 45
  })

  expect rig.turned(0, :reach, 99)?.settings[0].reach == 45
  expect rig.turned(1, :reach, 99)?.settings[1].reach == 30
}

test "no number, however large, makes the check panic" {
  huge = each(Int.min_value(), Int.max_value())
  field = each(0..11)
  expect changed(it => match field {
    0 => it.pace = huge
    1 => it.stalls[0].left = huge
    2 => it.stalls[0].width = huge
    3 => it.stalls[0].mark = huge
    4 => it.stalls[0].post_height = huge
    5 => it.stalls[0].longest_reach = huge
    6 => it.stalls[0].cord = huge
    7 => it.stalls[0].color = huge
    8 => it.fixtures[0].left = huge
    9 => it.fixtures[0].length = huge
    else => it.fixtures[0].top = huge
  }) fails _
}

test "the generated streets are sometimes full, and have canvas past both ends" {
  rigs = List.filled_by(150, seed => any_street(u64(seed)).1)
  expect rigs.any(it => it.settings.size == 6) and rigs.any(it => it.street.fixtures.size == 7)
  expect rigs.any(rig => rig.planned().any(it => it.part is :awning(_) and it.left < 0))
  expect rigs.any(rig => rig.planned().any(it => it.part is :awning(_) and it.right >= columns))
}
