import ./rules/markets { Market }

test "each fixture is called what it is" {
  street = Market.bombay.puzzle().street
  expect [0, 1, 2].map(index => name(:fixture(index), street))
    == ["the shop’s roof", "the gutter", "the TOP UP sign"]
}
