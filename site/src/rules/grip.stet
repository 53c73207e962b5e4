// The three points by which a stall's rigging can be picked up, and what moving each one does.
import ./rig { Dial, Rig, Setting, bucket_depth }
import ./solid { column_cm, thinnest }
import ./street { Stall }

pub table Grip | label: Str {
  roll         | "awning roll"
  tip          | "awning tip"
  bucket       | "bucket"
}

pub data Spot { column: Int, height: Int }

pub fn Grip.spot(self, setting: Setting, stall: Stall) -> Spot {
  middle = setting.height - thinnest / 2
  run = setting.reach - 1
  match self {
    :roll => Spot { column: stall.post, height: middle }
    :tip => Spot {
      column: stall.post + run * stall.opens.step,
      height: middle + run * setting.slope,
    }
    :bucket => Spot {
      column: setting.bucket_column,
      height: setting.bucket_height - bucket_depth / 2,
    }
  }
}

// The setting that brings the grip nearest to a point this many centimeters from where it was.
pub fn Grip.dragged(self, setting: Setting, stall: Stall, right: Int, up: Int) -> Setting {
  columns = divide_rounding(right, column_cm)
  match self {
    :roll => setting.turned(:height, setting.height + up, stall)
    :tip => {
      stretched = setting.turned(:reach, setting.reach + columns * stall.opens.step, stall)
      rise = setting.slope * (setting.reach - 1) + up
      stretched.turned(:slope, divide_rounding(rise, stretched.reach - 1), stall)
    }
    :bucket => {
      moved = setting.turned(:bucket_column, setting.bucket_column + columns, stall)
      moved.turned(:bucket_height, setting.bucket_height + up, stall)
    }
  }
}

// Moves the grip by one step, as an arrow key does. One of `right` and `up` is 1 or -1.
pub fn Grip.nudged(self, rig: Rig, index: Int, right: Int, up: Int) -> Rig? {
  (dial, steps) = match self {
    :roll => (Dial.height, up)
    :tip if right == 0 => (Dial.slope, up)
    :tip => (Dial.reach, right * rig.street.stalls[index].opens.step)
    :bucket if right == 0 => (Dial.bucket_height, up)
    :bucket => (Dial.bucket_column, right)
  }

  rig.turned(index, dial, rig.settings[index].get(dial) + steps * dial.step)
}

fn divide_rounding(number: Int, divisor: Int) -> Int {
  (2 * number + divisor).floor_div(2 * divisor)
}
