const road = Solid { part: :road, left: 0, right: 99, left_top: 0 }
const rice = Solid { part: :goods(0), left: 12, right: 18, left_top: 100, depth: 100 }
const canvas = Solid { part: :awning(0), left: 10, right: 20, left_top: 250, slope: -5 }

data Journey { end: Fate, column: Int, ticks: Int }

fn follow(column: Int, solids: [Solid]) -> Journey {
  var drop = Drop { column, height: 260 }, ticks = 0
  loop {
    ticks += 1
    fate = drop.fate(solids)
    match fate {
      :falls(next) | :runs(next) => drop = next
      else => return Journey { end: fate, column: drop.column, ticks }
    }
  }
}

test "rain falls straight onto goods that are in the open" {
  // 160 cm at 12 cm a tick is 13 and a third.
  expect follow(15, [road, rice]) == Journey { end: :wets(0), column: 15, ticks: 14 }
}

test "an awning carries rain to its low end" {
  expect follow(each(10..=20), [road, rice, canvas]) is Journey { end: :drains, column: 20, .. }
  backward = Solid { ..canvas, left_top: 200, slope: 2 }
  expect follow(15, [road, rice, backward]) is Journey { end: :drains, column: 10, .. }
}

test "an awning that's too short drips on the goods" {
  short = Solid { ..canvas, right: 18 }
  expect follow(10, [road, rice, short]) is Journey { end: :wets(0), column: 18, .. }
}

test "of two surfaces within one tick's fall, a drop lands on the upper" {
  bucket = Solid { part: :bucket(1), left: 15, right: 15, left_top: 106 }
  drop = Drop { column: 15, height: 108 }
  expect drop.fate([rice, bucket]) == :fills(1)
  expect drop.fate([bucket, rice]) == :fills(1)
}

test "water is quicker on steep canvas, and quickest in a gutter" {
  ticks = [-1, -3, -5].map(slope => follow(10, [road, Solid { ..canvas, slope }]).ticks)
  expect ticks[0] > ticks[1] > ticks[2]
  expect follow(10, [road, Solid { ..canvas, part: :fixture(0), slope: -1 }]).ticks < ticks[1]
}
