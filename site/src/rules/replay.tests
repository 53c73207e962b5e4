import ./samples { pair }

test "each moment of the replay is the storm as it was then" {
  replay = Replay.of(pair())
  var storm = Storm(pair())
  expect replay.at(-1) == storm
  while not storm.is_over() {
    storm.advance()
    expect replay.at(storm.tick) == storm
  }

  expect replay.end == storm and replay.at(storm.tick + 99) == storm
}
