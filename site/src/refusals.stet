// Why an edit was refused, in words.
import ./rules/design { Flaw, Measure, longest_name, most_fixtures, most_stalls }
import ./rules/rig { Dial, Misfit }
import ./rules/solid { Part }
import ./rules/street { Street, columns }
import ./words

pub fn reason(flaw: Flaw) -> Text {
  match flaw {
    :name_size => "Names and words have 1 to {longest_name} characters."
    :no_stalls => "A street needs a stall, so its only one can’t be removed."
    :too_many_stalls => "A street can’t have more than {most_stalls} stalls."
    :too_many_fixtures => "A street can’t have more than {most_fixtures} gutters and signs in all."
    :beyond(measure) => limits(measure)
    :goods_outside(trader) => "{trader}’s goods would leave the street."
    :post_outside(trader) => "{trader}’s post would leave the street."
    :fixture_outside => "That would leave the street."
    :misfit(street, :overlap(one, other)) => overlap(one, other, street)
    :misfit(street, :past_limit(stall, dial, value)) =>
      past_limit(street.stalls[stall].trader, dial, value)
    :misfit(_, :miscounted) | :jumbled => panic("no edit causes this")
  }
}

pub fn limits(measure: Measure) -> Text {
  (least, most) = (measure.least, measure.most)
  lengths = "{words.length(least)} to {words.length(most)}"
  heights = "{words.meters(least)} to {words.meters(most)}"
  match measure {
    :pace => "The storm’s pace is {least} to {most} ticks a column."
    :mark => "A mark is {least} to {most} drops."
    :width => "Goods are {lengths} wide."
    :post_height => "A post is {heights} high."
    :longest_reach => "The longest reach is {lengths}."
    :cord => "A cord is {lengths} long."
    :length => "A gutter or a sign is {lengths} long."
    :top => "The top of a gutter or a sign is {heights} high."
  }
}

fn overlap(one: Part, other: Part, street: Street) -> Text {
  (first, second) = (words.name(one, street), words.name(other, street))
  "There’s no room: {first} would overlap {if first == second { "another" } else { second[..] }}."
}

fn past_limit(trader: Str, dial: Dial, value: Int) -> Text {
  match dial {
    :height => "{trader}’s roll is at {words.meters(value)}, which would be above the post."
    :reach =>
      "{trader}’s awning is rigged to {words.length(value)}, which would be past its longest reach."
    :bucket_column if 0 < value < columns - 1 => "{trader}’s bucket would be beyond its cord."
    :bucket_column => "{trader}’s bucket would leave the street."
    :slope | :bucket_height => panic("no edit changes these limits")
  }
}
