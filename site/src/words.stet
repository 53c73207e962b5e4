// How the page writes its measures, and what it calls things.
import ./rules/design { Design }
import ./rules/edits { Piece }
import ./rules/solid { Part, column_cm }
import ./rules/storm { ticks_per_second }
import ./rules/street { Street }

pub fn seconds(ticks: Int) -> Text {
  tenths = ticks * 10 / ticks_per_second
  "{tenths / 10}.{tenths % 10} s"
}

pub fn meters(centimeters: Int) -> Text { "{centimeters / 100}.{centimeters / 10 % 10} m" }

pub fn length(columns: Int) -> Text { meters(columns * column_cm) }

pub fn drops(count: Int) -> Text { count.with_noun("drop", "drops") }

pub fn name(part: Part, street: Street) -> Text {
  match part {
    :awning(stall) => "{street.stalls[stall].trader}’s awning"
    :bucket(stall) => "{street.stalls[stall].trader}’s bucket"
    :goods(stall) => "{street.stalls[stall].trader}’s {street.stalls[stall].wares.label}"
    :road => "the road"
    :fixture(index) => match street.fixtures[index].kind {
      :roof => "the shop’s roof"
      :gutter => "the gutter"
      :sign(words) => "the {words} sign"
    }
  }
}

// Gutters are numbered from the left, if there are several.
pub fn piece(design: Design, which: Piece) -> Text {
  match which {
    :stall(index) => "{design.stalls[index].trader}’s stall"
    :fixture(index) if design.fixtures[index].shape is :sign(words) => "{words} sign"
    :fixture(_) if design.fixtures.count(it => it.shape is :gutter(_)) == 1 => "Gutter"
    :fixture(index) => "Gutter {design.fixtures[..index].count(it => it.shape is :gutter(_)) + 1}"
  }
}

expect seconds(103) == "2.5 s"
expect length(28) == "2.8 m"
