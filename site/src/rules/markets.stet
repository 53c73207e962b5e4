// The six puzzles.
import ./rig { Rig, Setting }
import ./solid { Slope }
import ./street { Fixture, Stall, Street }

pub const most_stars = 2

pub table Market | title: Str {
  sani_abacha    | "Sani Abacha Street"
  kroo_town      | "Kroo Town Road"
  big_market     | "Big Market"
  dove_cot       | "Dove Cot"
  bombay         | "Bombay Street"
  king_jimmy     | "King Jimmy Wharf"
}

// A market's name is the key that its rigs and stars are saved under.
pub proof fn each_has_its_own_key(one: Market, other: Market) {
  claim (one.name == other.name) == (one == other)
}

pub data Puzzle {
  story: Text,
  street: Street,
  // How the traders left things, which always gets somebody wet.
  start: List<Setting>,
  // One way to keep everyone dry. It's generous with canvas. A received street has none.
  answer: List<Setting>,
  // A total reach, in columns, that takes some thought to stay dry with.
  thrifty: Int,
}

pub fn Market.next(self) -> Market? { Market.all.get(Int(self) + 1) }

pub fn Market.puzzle(self) -> Puzzle {
  match self {
    :sani_abacha => sani_abacha
    :kroo_town => kroo_town
    :big_market => big_market
    :dove_cot => dove_cot
    :bombay => bombay
    :king_jimmy => king_jimmy
  }
}

pub fn Puzzle.first_rig(self) -> Rig {
  Rig.of(@street, @start) else panic("a puzzle's first rig has to fit its street")
}

// What it earns to keep the street dry with this total reach.
pub fn Puzzle.stars(self, canvas: Int) -> Int {
  if canvas <= @thrifty { most_stars } else { 1 }
}

fn set(height: Int, reach: Int, slope: Slope, bucket: (Int, Int)) -> Setting {
  Setting { height, reach, slope, bucket_column: bucket.0, bucket_height: bucket.1 }
}

fn colored(stalls: [Stall]) -> List<Stall> {
  List.filled_by(stalls.size, color => Stall { ..stalls[color], color })
}

// Every street begins with a shop, whose roof gathers the first water.
fn roof(right: Int) -> Fixture {
  Fixture { kind: :roof, left: 0, right, left_top: 420, slope: -3 }
}

fn gutter(left: Int, right: Int, left_top: Int) -> Fixture {
  Fixture { kind: :gutter, left, right, left_top, slope: -1 }
}

fn sign(words: Str, left: Int, right: Int, left_top: Int) -> Fixture {
  Fixture { kind: :sign(words), left, right, left_top, slope: 0, depth: 40 }
}

const sani_abacha = Puzzle {
  story: "Hang Sorie’s bucket under the drip from Fatmata’s awning, and let Isatu’s canvas out past her rice.",
  street: Street {
    stalls: colored([
      Stall { trader: "Fatmata", wares: :peppers, left: 35, right: 51, post: 32, mark: 40 },
      Stall {
        trader: "Sorie",
        wears_cap: true,
        wares: :gara,
        left: 71,
        right: 87,
        post: 68,
        mark: 45,
      },
      Stall { trader: "Isatu", wares: :rice, left: 107, right: 123, post: 104, mark: 45 },
    ]),
    fixtures: [roof(13), gutter(12, 27, 360)],
  },
  start: [set(300, 28, -3, (27, 300)), set(300, 28, -3, (64, 250)), set(300, 14, -3, (95, 180))],
  answer: [set(300, 28, -3, (27, 300)), set(300, 28, -3, (59, 180)), set(300, 24, -3, (95, 180))],
  thrifty: 68,
}

const kroo_town = Puzzle {
  story: "These catches are stiff, and water dawdles on slack canvas. Hurry it along, and mind the sign.",
  street: Street {
    stalls: colored([
      Stall { trader: "Kadiatu", wares: :bonga, left: 20, right: 34, post: 17, mark: 15 },
      Stall {
        trader: "Alusine",
        wears_cap: true,
        wares: :rice,
        left: 50,
        right: 64,
        post: 47,
        mark: 55,
      },
      Stall { trader: "Hawa", wares: :peppers, left: 80, right: 94, post: 77, mark: 50 },
      Stall {
        trader: "Chernor",
        wears_cap: true,
        wares: :bread,
        left: 110,
        right: 124,
        post: 107,
        mark: 70,
      },
    ]),
    fixtures: [roof(12), sign("COOKERY", 59, 70, 320)],
  },
  start: [
    set(280, 22, -1, (12, 330)), set(320, 22, -1, (38, 200)), set(280, 22, -1, (68, 200)),
    set(280, 22, -1, (98, 200)),
  ],
  answer: [
    set(340, 25, -5, (12, 360)), set(300, 26, -4, (41, 210)), set(340, 25, -5, (72, 190)),
    set(240, 22, -2, (101, 210)),
  ],
  thrifty: 76,
}

const big_market = Puzzle {
  story: "No awning can reach across the junction, but the gutter does. Its own rain isn’t enough, so feed it.",
  street: Street {
    stalls: colored([
      Stall { trader: "Mariama", wares: :gara, left: 17, right: 31, post: 14, mark: 10 },
      Stall {
        trader: "Santigie",
        wears_cap: true,
        wares: :gari,
        left: 80,
        right: 94,
        post: 77,
        mark: 260,
      },
      Stall {
        trader: "Yeabu",
        wares: :rice,
        left: 120,
        right: 132,
        post: 135,
        opens: :left,
        cord: 24,
        mark: 80,
      },
    ]),
    fixtures: [roof(10), gutter(37, 72, 270), gutter(100, 114, 240)],
  },
  start: [set(250, 20, -2, (10, 340)), set(250, 20, -2, (72, 190)), set(250, 18, -2, (114, 180))],
  answer: [set(340, 26, -2, (10, 370)), set(340, 26, -3, (72, 220)), set(240, 19, -2, (114, 210))],
  thrifty: 66,
}

const dove_cot = Puzzle {
  story: "Two tables are pushed together, with nowhere between them to drip. Canvas can also slope back to its post.",
  street: Street {
    stalls: colored([
      Stall {
        trader: "Adama",
        wares: :peppers,
        left: 27,
        right: 42,
        post: 24,
        longest_reach: 25,
        mark: 15,
      },
      Stall {
        trader: "Momoh",
        wears_cap: true,
        wares: :rice,
        left: 43,
        right: 58,
        post: 61,
        opens: :left,
        longest_reach: 25,
        cord: 44,
        mark: 20,
      },
      Stall { trader: "Finda", wares: :bonga, left: 103, right: 121, post: 100, mark: 240 },
    ]),
    fixtures: [roof(11), gutter(10, 19, 370), gutter(60, 92, 200), sign("GOD DEY", 112, 124, 310)],
  },
  start: [set(280, 25, 0, (19, 330)), set(280, 25, 0, (19, 270)), set(300, 24, -1, (92, 140))],
  answer: [set(230, 21, 3, (19, 350)), set(210, 21, 3, (19, 310)), set(240, 27, -2, (92, 160))],
  thrifty: 54,
}

const bombay = Puzzle {
  story: "Goats ate half of Brima’s canvas, so a neighbor has to cover the rest. One bucket can empty into another.",
  street: Street {
    stalls: colored([
      Stall { trader: "Zainab", wares: :gari, left: 21, right: 32, post: 18, mark: 15 },
      Stall {
        trader: "Brima",
        wears_cap: true,
        wares: :bread,
        left: 38,
        right: 53,
        post: 56,
        opens: :left,
        longest_reach: 13,
        cord: 44,
        mark: 15,
      },
      Stall { trader: "Sia", wares: :gara, left: 83, right: 95, post: 80, mark: 190 },
      Stall {
        trader: "Tamba",
        wears_cap: true,
        wares: :rice,
        left: 116,
        right: 129,
        post: 113,
        longest_reach: 24,
        mark: 80,
      },
    ]),
    fixtures: [roof(13), gutter(55, 75, 200), sign("TOP UP", 92, 102, 300)],
  },
  start: [
    set(260, 18, -2, (13, 330)), set(260, 13, -2, (35, 180)), set(300, 22, -1, (75, 150)),
    set(260, 20, -2, (101, 180)),
  ],
  answer: [
    set(340, 30, -3, (13, 370)), set(210, 13, 3, (13, 330)), set(290, 26, -4, (75, 170)),
    set(240, 21, -2, (105, 180)),
  ],
  thrifty: 80,
}

const king_jimmy = Puzzle {
  story: "A squall off the estuary, and a quick one. Pass the water from canvas to bucket to canvas.",
  street: Street {
    stalls: colored([
      Stall {
        trader: "Aminata",
        wares: :bonga,
        left: 15,
        right: 26,
        post: 12,
        post_height: 400,
        mark: 5,
      },
      Stall {
        trader: "Foday",
        wears_cap: true,
        wares: :peppers,
        left: 37,
        right: 48,
        post: 34,
        mark: 30,
      },
      Stall {
        trader: "Memuna",
        wares: :gari,
        left: 75,
        right: 86,
        post: 72,
        post_height: 400,
        mark: 95,
      },
      Stall {
        trader: "Lamin",
        wears_cap: true,
        wares: :bread,
        left: 97,
        right: 108,
        post: 94,
        mark: 35,
      },
      Stall {
        trader: "Mabinty",
        wares: :rice,
        left: 123,
        right: 134,
        post: 137,
        opens: :left,
        cord: 22,
        mark: 45,
      },
    ]),
    fixtures: [roof(9), gutter(53, 68, 190)],
    pace: 3,
  },
  start: [
    set(260, 18, -2, (9, 340)), set(260, 18, -2, (29, 180)), set(260, 18, -2, (68, 140)),
    set(260, 18, -2, (89, 180)), set(260, 18, -2, (116, 180)),
  ],
  answer: [
    set(400, 23, -5, (9, 380)), set(240, 20, -2, (34, 280)), set(400, 23, -5, (68, 160)),
    set(240, 23, -2, (94, 280)), set(200, 18, -1, (116, 190)),
  ],
  thrifty: 103,
}
