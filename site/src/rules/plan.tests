import ./samples { pair }

test "each awning and bucket drips on the first thing under it" {
  expect drips(pair()) == [
    Drip { from: :awning(0), onto: :bucket(1), column: 37, top: 199, bottom: 190 },
    Drip { from: :awning(1), onto: :road, column: 61, top: 181, bottom: 0 },
    Drip { from: :bucket(0), onto: :road, column: 5, top: 370, bottom: 0 },
    Drip { from: :bucket(1), onto: :road, column: 37, top: 160, bottom: 0 },
  ]
}
