// What the page makes of saved text that has been damaged.
import json
import test_tabs { BrowserTab, css, open_blank_tab }
import ./rules/markets { Market }
import ./rules/rig { Dial, Setting }
import ./steps { stars_on_tabs }
import ./words

with test_tabs

type Damage =
  | missing_value
  | fraction
  | too_low
  | too_high
  | huge
  | off_its_steps
  | another_value(json.Sample)
  | bucket_in_the_roll
  | missing_stall
  | extra_stall
  | another_rig(json.Sample)

// The street's answer as it's saved, with one thing wrong.
fn damaged(market: Market, damage: Damage, stall_number: u8, dial: Dial) -> Text {
  puzzle = market.puzzle()
  index = Int(stall_number) % puzzle.answer.size
  (setting, stall) = (puzzle.answer[index], puzzle.street.stalls[index])
  var stalls = puzzle.answer.map(it => json.encode(it))
  match damage {
    :missing_value => stalls[index] = with_value(setting, dial, none)
    :fraction => stalls[index] = with_value(setting, dial, "{setting.get(dial)}.5")
    :too_low => stalls[index] = with_value(setting, dial, "{dial.limits(stall).least - dial.step}")
    :too_high => stalls[index] = with_value(setting, dial, "{dial.limits(stall).most + dial.step}")
    :huge => stalls[index] = with_value(setting, dial, "9".repeat(1 + Int(stall_number)) + "99")
    :off_its_steps => {
      height = if dial == :height { dial } else { Dial.bucket_height }
      stalls[index] = with_value(setting, height, "{setting.get(height) - 1 - stall_number % 9}")
    }
    :another_value(:int(_) | :float(_)) =>
      stalls[index] = with_value(setting, dial, json.quote("{setting.get(dial)}"))
    :another_value(other) => stalls[index] = with_value(setting, dial, other.tree().json())
    :bucket_in_the_roll => stalls[index] =
      json.encode(Setting { ..setting, bucket_column: stall.post, bucket_height: setting.height })
    :missing_stall => stalls.remove(index)
    :extra_stall => stalls.push(json.encode(setting))
    :another_rig(other) => return other.tree().json()
  }

  "[{stalls.join(",")}]"
}

fn with_value(setting: Setting, dial: Dial, value: Text?) -> Text {
  object(Dial.all.filter_map(it => if it == dial {
    value.map(text => member(it.name, text))
  } else {
    some(member(it.name, "{setting.get(it)}"))
  }))
}

fn member(name: Str, value: Str) -> Text { "{json.quote(name)}:{value}" }

fn object(members: [Text]) -> Text { "\{{members.join(",")}}" }

// Every street's answer, except that one street has this text in its place.
fn answers_but(market: Market, text: Str) -> Text {
  object(
    Market.all.map(
      it => member(it.name, if it == market { text } else { json.encode(it.puzzle().answer) })
    )
  )
}

fn open_with(key: Str, text: Str) -> BrowserTab {
  tab = open_blank_tab()
  tab.store(:local, key, text)
  tab.visit("/")
  tab
}

fn visit(tab: BrowserTab, market: Market) {
  tab.click(css("[role=tab]:nth-child({Int(market) + 1})"))
}

fn canvas(settings: [Setting]) -> Text { words.length(settings.sum(setting => setting.reach)) }

test "whatever is wrong with a street's saved rig, that street alone goes back to its first" (
  market: Market,
  damage: Damage,
  stall: u8,
  dial: Dial,
) {
  set_time_limit(120s)
  tab = open_with("rigs", answers_but(market, damaged(market, damage, stall, dial)))
  visit(tab, market)
  expect tab.is_disabled("Start over")
  tab.type("Reach", "5")
  tab.reload()
  for other in Market.all {
    visit(tab, other)
    if other == market {
      expect tab.value("Reach") == "5"
    } else {
      expect tab.texts(css(".canvas-used b")) == [canvas(other.puzzle().answer)]
    }
  }
}

test "whatever is saved for one street's stars, the other streets keep theirs" (
  market: Market,
  other: json.Sample,
) {
  least = Market.all.map(
    it => member(it.name, if it == market { other.tree().json() } else { "{it.puzzle().thrifty}" })
  )
  tab = open_with("records", object([member("least", object(least))]))
  expect tab.count(css("[role=tab]:not(:nth-child({Int(market) + 1})) .earned")) == 2 * 5
}

test "whatever is wrong with a street's best rig, that street alone has none" {
  set_time_limit(120s)
  damage = each(
    Damage.missing_value, :fraction, :too_high, :off_its_steps, :bucket_in_the_roll, :missing_stall,
  )
  tab = open_with("best", answers_but(:big_market, damaged(:big_market, damage, 0, :slope)))
  for market in Market.all {
    visit(tab, market)
    expect tab.is_disabled("Best rig") == (market == :big_market)
  }
}

test "a text that can't be read as a whole starts afresh, and costs the other two nothing" {
  lost = each("rigs", "records", "best")
  tab = open_blank_tab()
  answers = answers_but(:bombay, "[]")
  for (key, text) in [
    ("rigs", answers),
    ("records", `{"least":{"sani_abacha":80}}`),
    ("best", answers),
  ] {
    tab.store(:local, key, if key == lost { text[..text.size - 1] } else { text[..] })
  }

  tab.visit("/")
  visit(tab, :sani_abacha)
  expect tab.is_disabled("Start over") == (lost == "rigs")
  expect stars_on_tabs(tab) == if lost == "records" { 0 } else { 1 }
  expect tab.is_visible("Your best rig uses 8.0 m") == (lost != "best")
}
