// What a new stall, gutter or sign is like, and where there's room for it.
import ./design { Design, FixtureDesign, StallDesign }
import ./draft { Draft }
import ./edits { Edit }
import ./rig { Setting }
import ./solid { Side }
import ./street { Wares, columns }

pub type Kind = stall | gutter | sign

const traders: List<Text> = ["Binta", "Osman", "Kumba", "Saidu", "Jeneba", "Abu"]
const usual_width = 12

// The shop is drawn about this far into the street.
const shop_front = 14

// A roll's height, and how far behind the post and how high its bucket is. The first looks best,
// and the others fit between a street's signs and gutters.
data Hanging { roll: Int, behind: Int, bucket: Int }

const hangings: List<Hanging> = [
  Hanging { roll: 280, behind: 4, bucket: 200 },
  Hanging { roll: 340, behind: 0, bucket: 430 },
  Hanging { roll: 170, behind: 0, bucket: 210 },
  Hanging { roll: 230, behind: 0, bucket: 270 },
  Hanging { roll: 300, behind: 0, bucket: 340 },
]

fn new_stall(design: Design, left: Int, width: Int, opens: Side, hanging: Hanging) -> Edit {
  var color = 0
  while design.stalls.any(stall => stall.color == color) { color += 1 }
  stall = StallDesign {
    trader: traders[color % traders.size],
    wears_cap: color % 2 == 1,
    color,
    wares: Wares.all[color % Wares.all.size],
    left,
    width,
    opens,
    mark: 40,
    post_height: 340,
    longest_reach: 30,
    cord: 14,
  }

  :add_stall(stall, Setting {
    height: hanging.roll,
    reach: width + 6,
    slope: -2,
    bucket_column: stall.post() - opens.step * hanging.behind,
    bucket_height: hanging.bucket,
  })
}

// A new one with its middle in this column. A stall stands on the road, so it has no use for `top`.
pub fn Kind.at(self, design: Design, middle: Int, top: Int) -> Edit {
  match self {
    :stall => new_stall(design, middle - usual_width / 2, usual_width, :right, hangings[0])
    :gutter =>
      :add_fixture(FixtureDesign { shape: :gutter(:right), left: middle - 8, length: 16, top })
    :sign => :add_fixture(FixtureDesign { shape: :sign("OPEN"), left: middle - 5, length: 10, top })
  }
}

// Returns an edit that adds one, or none if it fits nowhere. If the street has all that it may, any
// edit will do, since it will be refused for that.
pub fn Kind.somewhere(self, draft: Draft) -> Edit? {
  design = draft.design
  places = if self == :stall { stall_places(design) } else { fixture_places(self, design) }
  for change in places {
    _ = draft.edited(change) catch flaw {
      if flaw is not :too_many_stalls | :too_many_fixtures { continue }
      return change
    }

    return change
  }

  none
}

// The roomiest come first.
fn stall_places(design: Design) -> List<Edit> {
  var places = List<Edit>()
  for width in [usual_width, 5] {
    lefts = List
      .filled_by(columns - width + 1, left => left)
      .filter(left => gap(design, left, width) >= 0)
    roomiest = lefts.sorted_by(
      left => -min(gap(design, left, width), min(left - shop_front, columns - left - width))
    )
    for hanging in hangings {
      for opens in [Side.right, Side.left] {
        for left in roomiest { places.push(new_stall(design, left, width, opens, hanging)) }
      }
    }
  }

  places
}

// How many columns there would be between these goods and the nearest others.
fn gap(design: Design, left: Int, width: Int) -> Int {
  design.stalls.map(stall => max(stall.left - left - width, left - stall.left - stall.width)).min()
    else panic("a street has a stall")
}

// They're high up and near the middle if they can be, where they're in no awning's way.
fn fixture_places(kind: Kind, design: Design) -> List<Edit> {
  var places = List<Edit>()
  for step in 0..29 {
    for middle in [70, 90, 50, 110, 30, 130] {
      places.push(kind.at(design, middle, 400 - 10 * step))
    }
  }

  places
}
