// The points by which a stall, a gutter or a sign can be picked up, and what moving each one does.
import ./design { Design, Measure }
import ./edits { Edit, Piece }

pub table Hold | label: Str {
  whole        | "position"
  left_end     | "left end"
  right_end    | "right end"
  post_top     | "post’s top"
}

pub fn holds(piece: Piece) -> List<Hold> {
  Hold.all.filter(hold => hold != :post_top or piece is :stall(_))
}

// The edit that moves it by this many steps of 10 cm, in whichever directions it can go.
pub fn Hold.moved(self, design: Design, piece: Piece, right: Int, up: Int) -> Edit {
  (shift, growth) = match self {
    :whole => (right, 0)
    :left_end => (right, -right)
    :right_end => (0, right)
    :post_top => (0, 0)
  }

  match piece {
    :stall(index) => {
      var stall = copy design.stalls[index]
      stall.left += shift
      stall.width += growth
      if self == :post_top { stall.post_height += up * Measure.post_height.step }
      :set_stall(index, stall)
    }
    :fixture(index) => {
      var fixture = copy design.fixtures[index]
      fixture.left += shift
      fixture.length += growth
      if self == :whole { fixture.top += up * Measure.top.step }
      :set_fixture(index, fixture)
    }
  }
}
