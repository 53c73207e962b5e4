// A puzzle as it travels in a link, and as it's kept once it has arrived.
import bytes { Bytes }
import codec
import json { Json }
import sha256
import ./best { canvas, keeps_dry }
import ./design { Design, keeps_limits }
import ./draft { Draft }
import ./markets { Puzzle }
import ./replay { Replay }
import ./rig { Rig, Setting }

// All that a link holds. It's in bytes, since JSON would make a link four times as long.
data Letter is Bytes { design: Design, start: List<Setting>, solution: List<Setting> }

// A street that has arrived. It has no solution, so nothing can show one.
pub type Challenge {
  pub readonly design: Design,
  pub readonly first_rig: Rig,
  pub readonly target: Int,
}
  claim keeps_limits(@design) and @first_rig.street == @design.street()

pub type Unready = never_dry | already_dry
pub type Rejection = unreadable | beyond_limits | starts_dry | wet_solution

// This checks the limits, and runs no storm. It's for a street that `read` has already let in.
pub fn Challenge.of(design: Design, start: List<Setting>, target: Int) -> Challenge? {
  first_rig = design.rigged(start) catch _ { return none }
  Challenge { design, first_rig, target }
}

pub fn Challenge.puzzle(self) -> Puzzle {
  claim result.street == @first_rig.street and result.start == @first_rig.settings
  claim result.thrifty == @target and result.answer.is_empty()

  Puzzle {
    story: "came by link. Its maker kept every stall dry. Can you?",
    street: @first_rig.street,
    start: @first_rig.settings,
    answer: [],
    thrifty: @target,
  }
}

data Identity is Json { design: Design, start: List<Setting>, target: Int }

// The same puzzle always has the same key, and one that has been damaged no longer has its own.
// Streets are saved under this, so it must never change.
pub fn Challenge.key(self) -> Text {
  identity = Identity { design: @design, start: @first_rig.settings, target: @target }
  "link-{codec.hex(sha256.sha256(json.encode(identity))[..16])}"
}

fn seal(letter: Letter) -> Text {
  claim unseal(result) == some(letter)

  codec.base64_url(bytes.encode(letter))
}

fn unseal(code: Str) -> Letter? {
  bytes.try_decode<Letter>(try codec.from_base64_exact(code, codec.base64_url_safe))
}

pub fn write(draft: Draft) -> Text {
  claim succeeds == (draft.best_rig() is not none and not keeps_dry(draft.rig))

  // The friend gets the maker's own street, with the present rig as its first and the best rig's
  // canvas as its target.
  claim if succeeds and read(result) returns got {
    got.design == draft.design
      and got.first_rig == draft.rig
      and draft.best_rig() is some(best)
      and got.target == canvas(best)
  }

  // And the friend's page doesn't refuse it.
  claim if succeeds { read(result) never fails _ }

  best = draft.best_rig() else fail Unready.never_dry
  if is_dry(draft.rig) { fail Unready.already_dry }
  seal(Letter { design: draft.design, start: draft.rig.settings, solution: best.settings })
}

pub fn read(code: Str) -> Challenge {
  // Whatever the link says, a street that it adds starts wet, and can be kept wholly dry within its
  // target.
  claim if succeeds {
    not keeps_dry(result.first_rig)
      and unseal(code) is some(letter)
      and Rig.of(result.first_rig.street, letter.solution) is some(solved)
      and keeps_dry(solved)
      and canvas(solved) == result.target
  }

  // No sound link is refused, and its street is just as it says.
  claim if unseal(code) is some(letter)
      and keeps_limits(letter.design)
      and Rig.of(letter.design.street(), letter.start) is some(first)
      and Rig.of(letter.design.street(), letter.solution) is some(solved)
      and not keeps_dry(first)
      and keeps_dry(solved) {
    succeeds
      and result.design == letter.design
      and result.first_rig == first
      and result.target == canvas(solved)
  }

  letter = unseal(code) else fail Rejection.unreadable
  first_rig = letter.design.rigged(letter.start) catch _ { fail Rejection.beyond_limits }
  solved = Rig.of(first_rig.street, letter.solution) else fail Rejection.beyond_limits
  if is_dry(first_rig) { fail Rejection.starts_dry }
  if not is_dry(solved) { fail Rejection.wet_solution }
  Challenge { design: letter.design, first_rig, target: solved.total_reach() }
}

fn is_dry(rig: Rig) -> Bool {
  claim result == keeps_dry(rig)

  Replay.of(rig).end.is_dry()
}
