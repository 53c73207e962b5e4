// How the page writes its measures.
import ./rules/storm { ticks_per_second }

pub fn seconds(ticks: Int) -> Text {
  tenths = ticks * 10 / ticks_per_second
  "{tenths / 10}.{tenths % 10} s"
}

pub fn drops(count: Int) -> Text { count.with_noun("drop", "drops") }

expect seconds(103) == "2.5 s"
