import random
import ./design { Flaw, Shape }
import ./incidents { incidents_of }
import ./samples { any_street, lean_rig, weathered, won_draft }

fn stall_edit(index: Int, change: fn(edit StallDesign)) -> Edit {
  var stall = copy won_draft().design.stalls[index]
  change(edit stall)
  :set_stall(index, stall)
}

fn sign(left: Int, top: Int, words: Str = "OPEN") -> FixtureDesign {
  FixtureDesign { shape: :sign(words), left, length: 5, top }
}

fn wetness(draft: Draft) -> List<Int> {
  storm = weathered(draft.rig)
  List.filled_by(draft.design.stalls.size, stall => storm.wetness(stall))
}

test "an edit to the layout changes the storm and drops the best rig, until it's undone" {
  leftward = FixtureDesign { shape: :gutter(:left), left: 12, length: 16, top: 360 }
  edits: List<Edit> = [
    stall_edit(2, it => it.mark = 150), :set_pace(2), :set_fixture(0, leftward),
    stall_edit(2, it => it.left += 5), :add_fixture(sign(45, 280)),
  ]
  counts = [[0, 0, 15], [2, 6, 14], [495, 177, 94], [0, 0, 171], [590, 177, 94]]
  at = each(0..5)
  var draft = won_draft().edited(edits[at])
  expect wetness(draft) == counts[at] and draft.best is none
  draft.restore(won_draft())
  expect draft == won_draft() and draft.best_rig()?.total_reach() == 67
}

test "a roll and a bucket go wherever their post does" {
  bucket = each(0..4)
  draft = won_draft().edited(stall_edit(2, it => match bucket {
    0 => it.left += 5
    1 => it.width += 5
    2 => it.opens = :left
    else => {
      it.left -= 2
      it.width += 2
    }
  }))

  expect (draft.rig.street.stalls[2].post, draft.rig.settings[2].bucket_column)
    == [(109, 95), (104, 90), (126, 112), (102, 88)][bucket]
}

test "a stall that's moved past the others takes its color and its rigging along" {
  draft = won_draft().edited(stall_edit(2, it => it.left = 18))
  expect draft.design.stalls.map(it => (it.trader, it.color))
    == [("Isatu", 2), ("Fatmata", 0), ("Sorie", 1)]
  expect draft.rig.settings.map(it => it.bucket_column) == [1, 27, 54]
}

test "new names, words and wares keep the best rig, and it's still dry" {
  var draft = won_draft().edited(:add_fixture(sign(130, 430)))
  draft.offer(lean_rig())
  for change in [
    Edit.rename("Lumley"),
    stall_edit(2, it => it.trader = "Sia"),
    stall_edit(0, it => it.wares = :gari),
    Edit.set_fixture(1, sign(130, 430, words: "SHUT")),
  ] {
    draft = draft.edited(change)
    expect draft.best_rig()?.settings == lean_rig()
  }
}

test "undoing a new name keeps a best rig that was won after it" {
  before = Draft.of(Design.of(:sani_abacha), lean_rig())
  var draft = before.edited(:rename("Lumley"))
  draft.offer(lean_rig())
  draft.restore(before)
  expect draft == won_draft()
}

test "an edit is refused if the rig would no longer fit, or no stall would be left" {
  expect won_draft().edited(:add_fixture(sign(25, 300))) fails Flaw.misfit(
    _,
    :overlap(:fixture(2), :bucket(0)),
  )
  expect won_draft().edited(stall_edit(1, it => it.longest_reach = 22)) fails Flaw.misfit(
    _,
    :past_limit(1, :reach, 23),
  )
  expect won_draft().edited(stall_edit(0, it => it.post_height = 290)) fails Flaw.misfit(
    _,
    :past_limit(0, :height, 300),
  )
  alone = won_draft().edited(:remove(:stall(0))).edited(:remove(:stall(1)))
  expect alone.design.stalls.map(it => it.trader) == ["Sorie"]
  expect alone.edited(:remove(:stall(0))) fails Flaw.no_stalls
}

test "a street is the same, whatever order it was built in" (seed: u64) {
  (design, rig) = any_street(seed)
  var additions = design.fixtures.map(it => Edit.add_fixture(it))
  first = Int(seed % u64(design.stalls.size))
  for index, stall in design.stalls {
    if index != first { additions.push(:add_stall(stall, rig.settings[index])) }
  }

  var rng = random.new(seed)
  rng.shuffle(edit additions)
  bare = Design { ..design, stalls: [design.stalls[first]], fixtures: [] }
  var draft = Draft.of(bare, [rig.settings[first]])
  for addition in additions { draft = draft.edited(addition) }
  expect draft.design == design and draft.rig == rig
}

test "no name, words or wares make any difference to a storm" (seed: u64) {
  set_time_limit(120s)
  (design, rig) = any_street(seed)
  var draft = Draft.of(design, rig.settings)
  for index, stall in design.stalls {
    draft =
      draft.edited(:set_stall(index, StallDesign { ..stall, trader: "{9 - index}", wares: :rice }))
  }

  for index, fixture in design.fixtures {
    if fixture.shape is not :sign(_) { continue }
    draft =
      draft.edited(:set_fixture(index, FixtureDesign { ..fixture, shape: :sign("{9 - index}") }))
  }

  (before, after) = (weathered(rig), weathered(draft.rig))
  expect before.hits == after.hits and incidents_of(before) == incidents_of(after)
}
