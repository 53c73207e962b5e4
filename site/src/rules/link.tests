import ./samples { any_street, lean_rig }

fn lumley() -> Design { Design { ..Design.of(:sani_abacha), name: "Lumley" } }

// A link to Lumley with the lean rig as its solution, whatever the rules would say to it.
pub fn forged(change: fn(edit Design), start: List<Setting> = lean_rig(isatus_reach: 14)) -> Text {
  var design = lumley()
  change(edit design)
  seal(Letter { design, start, solution: lean_rig() })
}

// The same link, with a change to its street.
pub fn altered(code: Str, change: fn(edit Design)) -> Text {
  var letter = unseal(code) else panic("it's a link")
  change(edit letter.design)
  seal(letter)
}

fn sound() -> Text {
  forged(_ => {})
}

test "a street is shared only with a best rig, and a present rig that lets the rain in" {
  wet = lean_rig(isatus_reach: 14)
  expect write(Draft.of(lumley(), each(wet, lean_rig()))) fails Unready.never_dry
  expect write(Draft.of(lumley(), wet, best: wet)) fails Unready.never_dry
  expect write(Draft.of(lumley(), lean_rig(), best: lean_rig())) fails Unready.already_dry
  expect write(Draft.of(lumley(), wet, best: lean_rig())) == sound()
}

// Links are out in the world and received streets are saved under their keys, so neither can
// change.
test "a link that has been sent still opens, with the same key" {
  got = read(
    "g_4-aE70YYVGGbki3zCJm-mxowu_ElYi2iMmXx5uT7wyv-HILeuY-zr-ABlUARgoAEdGYXRtYXRhDsCFtcAGVRgeERgjARlUARgtAUVTb3JpZQ7AkqLABlUYHhEYRwAZVAEYLQJFSXNhdHUOwOLHwAZVGB4RGGsERkx1bWxlecBUJqEE5UQse8W1Ov7BLO7ABlUZaAEQDKMFhRz_bnm2vr8B1BcZLAEZLAEYGyIXGSwBGLQYNiIVGSwBGLQYWiKjBYUc_255tr6_AdQXGSwBGSwBGBsiFxksARi0GDYiDhksARi0GFoi"
  )
  expect (got.design, got.first_rig.settings, got.target)
    == (lumley(), lean_rig(isatus_reach: 14), 67)
  expect got.key() == "link-6ad38f1dad34c8c993730de6e4d88db0"
}

test "each bad link is refused for its own reason" {
  expect read(forged(it => it.stalls[2].mark = 150)) fails Rejection.wet_solution
  expect read(forged(it => it.pace = 0)) fails Rejection.beyond_limits
  expect read(forged(it => it.stalls.swap(0, 1))) fails Rejection.beyond_limits
  expect read(forged(_ => {}, start: lean_rig())) fails Rejection.starts_dry
  expect read(forged(_ => {}, start: [])) fails Rejection.beyond_limits

  // Only the solution is past this limit.
  expect read(forged(it => it.stalls[2].longest_reach = 20)) fails Rejection.beyond_limits
}

test "a link is unreadable wherever it's cut" {
  code = sound()
  for size in 0..code.size { expect read(code[..size]) fails Rejection.unreadable }
}

test "a link with any byte changed is refused, or is a puzzle of its own" (at: u16, byte: u8) {
  set_time_limit(120s)
  var raw = codec.from_base64_exact(sound(), codec.base64_url_safe) else panic("it's base64")
  index = Int(at) % raw.size
  raw[index] = byte
  got = read(codec.base64_url(raw)) catch _ { return }
  was = read(sound())
  expect (got.key() == was.key()) == (got == was)
}

test "any street comes through a link unchanged, in under 1,000 characters" (seed: u64) {
  (design, rig) = any_street(seed)
  letter = Letter { design, start: rig.settings, solution: rig.settings }
  expect unseal(seal(letter)) == letter and seal(letter).size < 1000
}
