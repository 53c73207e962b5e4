const canvas = Solid { part: :awning(0), left: 10, right: 20, left_top: 250, slope: -5 }
const rice = Solid { part: :goods(0), left: 12, right: 24, left_top: 100, depth: 100 }

fn part_under(column: Int, height: Int) -> Part? {
  first_under([rice, canvas], column, height)?.part
}

test "the first surface is the highest one that isn't above the drop" {
  expect part_under(20, 500) == :awning(0)
  expect part_under(20, 200) == :awning(0)
  expect part_under(20, 199) == :goods(0)
  expect part_under(21, 500) == :goods(0)
  expect part_under(25, 500) is none
}

test "two steep strips that cross are seen to overlap, wherever they cross" {
  rising = Solid { part: :awning(1), left: 10, right: 20, left_top: each(150..=250), slope: 5 }
  expect Scene.of([canvas, rising]) is none
}

test "one thing may rest on another, but may not sink into it" {
  shelf = Solid { part: :fixture(0), left: 24, right: 30, left_top: 106 }
  expect Scene.of([rice, shelf]) is not none
  expect Scene.of([rice, Solid { ..shelf, left_top: 105 }]) is none
}

test "a shape that's obstructed is refused, and the obstacle is named" {
  var scene = Scene.of([canvas, rice]) else panic("they're apart")
  expect scene.reshape(0, Solid { ..canvas, left_top: 140 }) == :goods(0)
  expect scene.solids == [canvas, rice]
  expect scene.reshape(0, Solid { ..canvas, right: 26 }) is none
  expect scene.solids[0].lip() == 26
}
