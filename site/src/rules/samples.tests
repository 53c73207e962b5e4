// A small street for the rules' tests, whose numbers are easy to work out by hand.
import random
import ./design { Design, FixtureDesign, Measure, Shape, StallDesign }
import ./draft { Draft }
import ./markets { Market }
import ./rig { Dial, Rig, Setting }
import ./storm { Storm }
import ./street { Stall, Street, Wares }

pub const first_stall = Stall {
  trader: "Ada",
  wares: :peppers,
  left: 20,
  right: 29,
  post: 18,
  mark: 3,
}

pub const second_stall = Stall {
  trader: "Bai",
  wares: :rice,
  left: 50,
  right: 59,
  post: 48,
  mark: 30,
}

// The first bucket hangs out in the rain, and the second under the first awning's tip.
pub const first_setting = Setting {
  height: 300,
  reach: 20,
  slope: -5,
  bucket_column: 5,
  bucket_height: 400,
}

pub const second_setting = Setting {
  height: 200,
  reach: 14,
  slope: -1,
  bucket_column: 37,
  bucket_height: 190,
}

pub fn rig_of(street: Street, settings: List<Setting>) -> Rig {
  Rig.of(street, settings) else panic("the test's rig doesn't fit")
}

pub fn pair(first: Setting = first_setting, second: Setting = second_setting) -> Rig {
  rig_of(Street { stalls: [first_stall, second_stall] }, [first, second])
}

// The street after the whole storm has passed.
pub fn weathered(rig: Rig) -> Storm {
  var storm = Storm(rig)
  while not storm.is_over() { storm.advance() }
  storm
}

// A turn of one dial, for tests that generate rigs.
pub data Turn { stall: u8, dial: Dial, steps: i8 }

pub fn tinkered(start: Rig, turns: [Turn]) -> Rig {
  var rig = start
  for turn in turns {
    index = Int(turn.stall) % rig.settings.size
    wanted = rig.settings[index].get(turn.dial) + turn.dial.step * (Int(turn.steps) % 12)
    if rig.turned(index, turn.dial, wanted) is some(next) { rig = next }
  }

  rig
}

// The lean rig for Sani Abacha Street, which keeps it dry while Isatu's reach is 21.
pub fn lean_rig(isatus_reach: Int = 21) -> List<Setting> {
  var lean = copy Market.sani_abacha.puzzle().start
  lean[0].reach = 23
  lean[1] = Setting { ..lean[1], reach: 23, bucket_column: 54, bucket_height: 180 }
  lean[2] = Setting { ..lean[2], reach: isatus_reach, bucket_column: 90 }
  lean
}

// Sani Abacha Street with the lean rig, which is also its best.
pub fn won_draft() -> Draft {
  Draft.of(Design.of(:sani_abacha), lean_rig(), best: lean_rig())
}

// Half of these are at one limit or the other.
fn any_between(edit rng: random.Rng, least: Int, most: Int, step: Int = 1) -> Int {
  between = least + rng.below((most - least) / step + 1) * step
  [least, most, between, between][rng.below(4)]
}

fn any_measure(edit rng: random.Rng, measure: Measure) -> Int {
  any_between(edit rng, measure.least, measure.most, step: measure.step)
}

// Any street that a player could make. Things are offered from left to right, and kept if they fit.
pub fn any_street(seed: u64) -> (Design, Rig) {
  var rng = random.new(seed), settings = List<Setting>()
  market = Market.all[rng.below(6)]
  pace = any_measure(edit rng, :pace)
  var design = Design { name: "Any", market, pace, stalls: [], fixtures: [] }
  var rig: Rig? = none
  while rig is none {
    for left in 0..136 {
      var next = design, next_settings = settings
      if rng.below(4) == 0 and (left < 4 or left > 130 or rng.below(3) == 0) {
        stall = any_stall(edit rng, left, design.stalls.size)
        next.stalls.push(stall)
        next_settings.push(Setting {
          height: any_between(edit rng, 170, stall.post_height, step: 10),
          reach: any_between(edit rng, 5, stall.longest_reach),
          slope: [-5, -2, -1, 0, 1, 5][rng.below(6)],
          bucket_column: stall.post() + any_between(edit rng, -stall.cord, stall.cord),
          bucket_height: any_between(edit rng, 50, 430, step: 10),
        })
      } else if rng.below(10) == 0 {
        shape = [Shape.gutter(:left), Shape.gutter(:right), Shape.sign("OPEN")][rng.below(3)]
        (length, top) = (any_measure(edit rng, :length), any_measure(edit rng, :top))
        next.fixtures.push(FixtureDesign { shape, left, length, top })
      } else {
        continue
      }

      rig = next.rigged(next_settings) catch _ { continue }
      design = next
      settings = next_settings
    }
  }

  (design, rig else panic("the loop has ended"))
}

fn any_stall(edit rng: random.Rng, left: Int, color: Int) -> StallDesign {
  StallDesign {
    trader: "Sia",
    wears_cap: false,
    color,
    wares: Wares.all[rng.below(Wares.all.size)],
    left,
    width: any_measure(edit rng, :width),
    opens: if rng.below(2) == 0 { :left } else { :right },
    mark: any_between(edit rng, 1, [20, 20, 300][rng.below(3)]),
    post_height: any_measure(edit rng, :post_height),
    longest_reach: any_measure(edit rng, :longest_reach),
    cord: any_measure(edit rng, :cord),
  }
}
