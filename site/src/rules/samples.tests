// A small street for the rules' tests, whose numbers are easy to work out by hand.
import ./rig { Dial, Rig, Setting }
import ./storm { Storm }
import ./street { Stall, Street }

pub const first_stall = Stall {
  trader: "Ada",
  wares: :peppers,
  left: 20,
  right: 29,
  post: 18,
  mark: 3,
}

pub const second_stall = Stall {
  trader: "Bai",
  wares: :rice,
  left: 50,
  right: 59,
  post: 48,
  mark: 30,
}

// The first bucket hangs out in the rain, and the second under the first awning's tip.
pub const first_setting = Setting {
  height: 300,
  reach: 20,
  slope: -5,
  bucket_column: 5,
  bucket_height: 400,
}

pub const second_setting = Setting {
  height: 200,
  reach: 14,
  slope: -1,
  bucket_column: 37,
  bucket_height: 190,
}

pub fn rig_of(street: Street, settings: List<Setting>) -> Rig {
  Rig.of(street, settings) else panic("the test's rig doesn't fit")
}

pub fn pair(first: Setting = first_setting, second: Setting = second_setting) -> Rig {
  rig_of(Street { stalls: [first_stall, second_stall] }, [first, second])
}

// The street after the whole storm has passed.
pub fn weathered(rig: Rig) -> Storm {
  var storm = Storm(rig)
  while not storm.is_over() { storm.advance() }
  storm
}

// A turn of one dial, for tests that generate rigs.
pub data Turn { stall: u8, dial: Dial, steps: i8 }

pub fn tinkered(start: Rig, turns: [Turn]) -> Rig {
  var rig = start
  for turn in turns {
    index = Int(turn.stall) % rig.settings.size
    wanted = rig.settings[index].get(turn.dial) + turn.dial.step * (Int(turn.steps) % 12)
    if rig.turned(index, turn.dial, wanted) is some(next) { rig = next }
  }

  rig
}
