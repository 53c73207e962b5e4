import ./samples { any_street, lean_rig, won_draft }

fn saved_text() -> Text { Entry { number: 1, holding: :made(won_draft()) }.text() }

test "any street reads back as it was saved" (seed: u64) {
  (design, rig) = any_street(seed)
  entry = Entry { number: 20, holding: :made(Draft.of(design, rig.settings, best: rig.settings)) }
  expect Entry.read("a", entry.text()) == entry
}

test "a street that's damaged isn't read" {
  (sound, damaged) = each(
    (`"pace":4`, `"pace":0`),
    (`"mark":40`, `"mark":"40"`),
    (`"left":71`, `"left":40`),
    (`"reach":21`, `"reach":99`),
    (`"number":1`, `"number":0`),
    (`"rice"`, `"gold"`),
    (`"height":300`, `"height":9223372036854775807`),
    ("}", ""),
  )
  expect Entry.read("a", saved_text().replace(sound, damaged)) is none
}

test "a damaged best rig counts as none, and its street stays" {
  (street, best) = saved_text().cut_text(`"best":`)
  damaged = (best else "").replace(`"reach":21`, each(`"reach":2.1`, `"reach":99`, `"reach":14`))
  expect Entry.read("a", street + `"best":` + damaged)?.holding is some(:made(draft))
    and draft.rig == won_draft().rig
    and draft.best_rig() is none
}

test "there's room for twenty, each with a number of its own" {
  var shelf = Shelf()
  for key in 1..=20 { expect shelf.add("{key}", :made(won_draft())) }
  expect not shelf.add("one more", :made(won_draft())) and shelf.add("20", :made(won_draft()))
  shelf.remove("7")
  expect shelf.add("one more", :made(won_draft()))
  expect Set.of(shelf.entries.values().map(it => it.number)).size == 20
}

test "a change that couldn't be saved lasts until another tab saves or deletes that street" {
  var shelf = Shelf(), stored = Map.of(["a", "b"], key => (Text(key), saved_text()))
  shelf.catch_up(stored)
  shelf.put_draft("a", won_draft().edited(:rename("Unsaved")))
  stored["b"] = "damage"
  shelf.catch_up(stored)
  expect shelf.entries.values().map(it => it.design().name) == ["Unsaved"]
  _ = stored.swap_remove("a")
  shelf.catch_up(stored)
  shelf.put_draft("a", won_draft())
  expect shelf.entries.is_empty()
}

test "a received street reads back, but not if it has become another puzzle" {
  challenge = link.read(
    link.write(Draft.of(won_draft().design, lean_rig(isatus_reach: 14), best: lean_rig()))
  )
  entry = Entry { number: 3, holding: :received(challenge) }
  expect Entry.read(challenge.key(), entry.text()) == entry
  (sound, damaged) =
    each((`"mark":45`, `"mark":150`), ("],67]", "],6]"), (`"reach":14`, `"reach":21`))
  expect Entry.read(challenge.key(), entry.text().replace(sound, damaged)) is none
}
