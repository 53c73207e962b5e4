// The changes that a maker can propose to a street. Nothing here checks that they're allowed.
import ./design { Design, FixtureDesign, StallDesign }
import ./rig { Setting }

// A position in a design's stalls, or in its gutters and signs.
pub type Piece = stall(Int) | fixture(Int)

pub type Edit =
  | rename(Text)
  | set_pace(Int)
  | set_stall(index: Int, stall: StallDesign)
  | set_fixture(index: Int, fixture: FixtureDesign)
  | add_stall(StallDesign, Setting)
  | add_fixture(FixtureDesign)
  | remove(Piece)

// A design and a setting for each of its stalls.
pub data Sketch { design: Design, settings: List<Setting> }

// What's added comes last, and nothing else changes its position in the lists.
pub fn Sketch.with_edit(take self, change: Edit) -> Sketch {
  match change {
    :rename(name) => @design.name = name
    :set_pace(pace) => @design.pace = pace
    :set_stall(index, stall) => {
      @settings[index].bucket_column += stall.post() - @design.stalls[index].post()
      @design.stalls[index] = stall
    }
    :set_fixture(index, fixture) => @design.fixtures[index] = fixture
    :add_stall(stall, setting) => {
      @design.stalls.push(stall)
      @settings.push(setting)
    }
    :add_fixture(fixture) => @design.fixtures.push(fixture)
    :remove(:stall(index)) => {
      @design.stalls.remove(index)
      @settings.remove(index)
    }
    :remove(:fixture(index)) => @design.fixtures.remove(index)
  }

  self
}

// Puts everything in order from left to right. Each stall takes its setting along.
pub fn Sketch.sorted(take self) -> Sketch {
  pitches = List
    .filled_by(@settings.size, index => (copy @design.stalls[index], @settings[index]))
    .sorted_by(pitch => pitch.0.left)
  @design.stalls = pitches.map(pitch => pitch.0)
  @settings = pitches.map(pitch => pitch.1)
  @design.fixtures.sort_by(fixture => fixture.rank())
  self
}

// Where the thing that this edit added or changed is, in the design that came of it.
pub fn Edit.piece_in(self, design: Design) -> Piece? {
  match self {
    :set_stall(_, stall) | :add_stall(stall, _) => Piece.stall(try design.stalls.find(stall))
    :set_fixture(_, fixture) | :add_fixture(fixture) =>
      Piece.fixture(try design.fixtures.find(fixture))
    :rename(_) | :set_pace(_) | :remove(_) => none
  }
}
