// The page with the most that the limits allow in it.
import test_tabs { BrowserTab, css, open_blank_tab, role }
import ./rules/design { Design, FixtureDesign, Shape, StallDesign }
import ./rules/draft { Draft }
import ./rules/kept { Entry, Number }
import ./rules/rig { Setting }
import ./steps { open_own }

with test_tabs

const long_name = "Mammy Yoko & Sons Co"

// Six of the narrowest stalls, three at each end, and six gutters and signs, all with long names.
fn crowded_street() -> Draft {
  first = Design.of(:king_jimmy).stalls[0]
  stalls = List.filled_by(6, color => StallDesign {
    ..first,
    trader: long_name,
    color,
    left: [0, 5, 10, 125, 130, 135][color],
    width: 5,
    opens: if color == 0 or color >= 4 { :left } else { :right },
    mark: 300,
    longest_reach: 45,
    cord: 44,
  })

  var design = Design { ..Design.of(:king_jimmy), name: long_name, pace: 6, stalls }
  design.stalls[5].opens = :right
  design.fixtures = List.filled_by(6, i => FixtureDesign {
    shape: if i % 3 == 0 { Shape.gutter(:left) } else { Shape.sign(long_name) },
    left: 45 + 3 * i,
    length: [60, 5, 30][i % 3],
    top: [430, 290, 240, 200, 350, 120][i],
  })

  settings = List.filled_by(6, i => Setting {
    height: 200 + 20 * i,
    reach: 45,
    slope: -1,
    bucket_column: [20, 24, 28, 112, 116, 120][i],
    bucket_height: 140,
  })

  Draft.of(design, settings, best: settings)
}

fn twenty_crowded_streets() -> BrowserTab {
  tab = open_blank_tab()
  for index in 1..=20 {
    number = Number.of(index) else panic("it's in range")
    tab.store(:local, "street/{index}", Entry { number, holding: :made(crowded_street()) }.text())
  }

  tab.visit("/")
  open_own(tab, 20)
  tab
}

test "however crowded a street is, its words stay in their places and its tips within reach" {
  set_time_limit(120s)
  tab = twenty_crowded_streets()
  street = tab.bounding_box(css(".street"))
  for kind in [".nameplate", ".grip-tip"] {
    middles = tab.bounding_boxes(css(kind)).map(it => it.x + it.width / 2.0)
    expect middles.size == 6 and middles.all(x => street.x < x < street.x + street.width)
  }

  plates = tab.bounding_boxes(css(".nameplate"))
  for at in 1..6 { expect not plates[at - 1].overlaps(plates[at]) }
  lettering = tab.bounding_boxes(css(".sign + text"))
  for at, sign in tab.bounding_boxes(css(".sign")) { expect lettering[at].width <= sign.width }
}

test "twenty crowded streets fit a phone, in each mode" {
  set_time_limit(120s)
  tab = twenty_crowded_streets()
  tab.resize(each(320, 390), 800)
  for button in ["Edit", "Rig", "Let the rain come", "Skip to the end", "Delete"] {
    tab.click(role(:button, button))
    expect not tab.overflows_horizontally(css("html"))
  }
}

test "random clicks and keys never make the editor panic" {
  set_time_limit(5m)
  tab = twenty_crowded_streets()
  for _ in 0..6 {
    tab.reload()
    open_own(tab, 1)
    tab.click("Edit")
    tab.run_random_steps(20)
  }
}
