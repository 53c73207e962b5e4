import ./samples { any_street }

test "whatever the street, a new thing finds a place unless the street is full" (
  seed: u64,
  kind: Kind,
) {
  set_time_limit(120s)
  (design, rig) = any_street(seed)
  draft = Draft.of(design, rig.settings)
  change = kind.somewhere(draft)
  is_full = if kind == :stall { design.stalls.size == 6 } else { design.fixtures.size == 6 }
  if is_full {
    expect if change is some(refused) { draft.edited(refused) fails _ }
    return
  }

  after = draft.edited(change else panic("there's room for it"))
  expect after.design.stalls.size + after.design.fixtures.size
    == design.stalls.size + design.fixtures.size + 1
}

// Five of the widest stalls, with this many columns between the second and the third.
fn packed(space: Int) -> Draft {
  first = Design.of(:sani_abacha).stalls[0]
  stalls = List.filled_by(5, color => StallDesign {
    ..first,
    color,
    left: 4 + 25 * color + (if color < 2 { 0 } else { space }) + (if color < 4 { 0 } else { 3 }),
    width: 25,
  })

  settings = stalls.map(it => Setting {
    height: 200,
    reach: 9,
    slope: 0,
    bucket_column: it.post(),
    bucket_height: 300,
  })

  Draft.of(Design { ..Design.of(:sani_abacha), stalls }, settings)
}

test "a stall is made narrow to fit the last gap, and a gap of four columns is too small" {
  change = Kind.stall.somewhere(packed(5)) else panic("there's room for it")
  expect packed(5).edited(change).design.stalls[2]
    is StallDesign { left: 54, width: 5, color: 5, .. }
  expect Kind.stall.somewhere(packed(4)) is none
}
