import test_tabs { BrowserTab, css, open_blank_tab, open_tab, role }
import ./rules/link { forged }
import ./rules/samples { lean_rig }
import ./steps {
  all_saved, best_canvas, delete, editing, editing_won_street, enter, listed, open_own, rig_lean,
  set_reach, sleep_through, stars_on_tabs, storm, take_every_hint,
}

with test_tabs

fn address(code: Str) -> Text { "/#street={code}" }

// Its solution is the lean rig, and it starts with Isatu's reach at 1.4 m.
fn lumleys_link() -> Text {
  address(forged(_ => {}))
}

fn told(tab: BrowserTab) -> Text {
  text = tab.texts(css(".notice h2, .notice p")).join(". ")
  tab.click("OK")
  text
}

fn stars(tab: BrowserTab) -> List<Int> {
  List.filled_by(
    listed(tab).size,
    at => tab.count(css(".own-streets button:nth-of-type({at + 1}) .earned")),
  )
}

test "Share says what's missing, and then shows and copies a link" {
  set_time_limit(120s)
  tab = editing()
  enter(tab, "Street’s name", "Lumley")
  expect storm(tab) == "0 215 204"
  tab.click("Share")
  expect told(tab).contains("has to be kept dry first") and tab.copied() is none
  rig_lean(tab)
  expect storm(tab) == "0 0 0" and best_canvas(tab) == "6.7 m"
  tab.click("Share")
  expect told(tab).contains("The present rig has to let the rain in")
  set_reach(tab, "Isatu", 14)
  expect steps.share(tab) == lumleys_link() and (tab.copied() else "").starts_with("http")

  expect tab.count(css(".earned")) == 0
  tab.click(role(:tab, "Sani Abacha Street"))
  expect tab.is_disabled("Start over") and best_canvas(tab) == "" and not tab.is_visible("Share")
}

test "a received street plays like the six, and the same link keeps its progress" {
  set_time_limit(120s)
  tab = open_tab(lumleys_link())
  expect listed(tab) == ["Lumley"] and stars(tab) == [0] and best_canvas(tab) == ""
  expect tab.texts(css(".canvas-used")) == ["6.0 m of canvas, 6.7 m for a second star"]
  expect ["Hint", "Edit", "Share"].all(it => not tab.screen().contains(it))
  expect storm(tab) == "0 0 232" and tab.is_disabled("Best rig")
  for (reach, earned) in [(22, 1), (21, 2)] {
    set_reach(tab, "Isatu", reach)
    expect storm(tab) == "0 0 0" and stars(tab) == [earned]
  }

  tab.click("Start over")
  expect tab.value("Reach") == "14"
  tab.click("Dove Cot")
  tab.visit(lumleys_link())
  for one in [tab, open_tab(lumleys_link())] {
    expect listed(one) == ["Lumley"] and stars(one) == [2] and best_canvas(one) == "6.7 m"
  }

  expect stars_on_tabs(tab) == 0
}

// The page wrote these texts when no reach could be over 3.0 m.
test "a link that was opened before awnings grew still has its street, stars and best rig" {
  tab = open_blank_tab()
  tab.store(
    :local,
    "street/link-6ad38f1dad34c8c993730de6e4d88db0",
    `{"number":1,"street":{"received":[{"name":"Lumley","market":"sani_abacha","pace":4,"stalls":[{"trader":"Fatmata","wears_cap":false,"color":0,"wares":"peppers","left":35,"width":17,"opens":"right","mark":40,"post_height":340,"longest_reach":30,"cord":14},{"trader":"Sorie","wears_cap":true,"color":1,"wares":"gara","left":71,"width":17,"opens":"right","mark":45,"post_height":340,"longest_reach":30,"cord":14},{"trader":"Isatu","wears_cap":false,"color":2,"wares":"rice","left":107,"width":17,"opens":"right","mark":45,"post_height":340,"longest_reach":30,"cord":14}],"fixtures":[{"shape":{"gutter":"right"},"left":12,"length":16,"top":360}]},[{"height":300,"reach":23,"slope":-3,"bucket_column":27,"bucket_height":300},{"height":300,"reach":23,"slope":-3,"bucket_column":54,"bucket_height":180},{"height":300,"reach":14,"slope":-3,"bucket_column":90,"bucket_height":180}],67]}}`,
  )
  tab.store(
    :local,
    "best",
    `{"link-6ad38f1dad34c8c993730de6e4d88db0":[{"height":300,"reach":23,"slope":-3,"bucket_column":27,"bucket_height":300},{"height":300,"reach":23,"slope":-3,"bucket_column":54,"bucket_height":180},{"height":300,"reach":21,"slope":-3,"bucket_column":90,"bucket_height":180}]}`,
  )
  tab.store(:local, "records", `{"least":{"link-6ad38f1dad34c8c993730de6e4d88db0":67}}`)
  before = all_saved(tab)
  tab.visit(lumleys_link())
  expect listed(tab) == ["Lumley"] and stars(tab) == [2] and best_canvas(tab) == "6.7 m"
  expect storm(tab) == "0 0 232" and all_saved(tab) == before
}

test "another puzzle with the same name is a separate street, in a tab that's already playing" {
  set_time_limit(120s)
  maker = editing_won_street()
  enter(maker, "Pace", "3")
  expect storm(maker) == "0 0 0"
  set_reach(maker, "Isatu", 14)
  second = steps.share(maker)
  makers_storm = storm(maker)

  friend = open_tab(lumleys_link(), browser: "friend")
  set_reach(friend, "Isatu", 21)
  friend.click("Let the rain come")
  friend.visit(second)
  expect listed(friend) == ["Lumley", "Lumley"] and stars(friend) == [2, 0]
  expect friend.texts(css(".own-streets [aria-current] small")) == ["No. 2, received"]
  expect storm(friend) == makers_storm

  // A copy shows the pace, and has no best rig to give the solution away.
  for (position, pace) in [(1, "4"), (2, "3")] {
    open_own(friend, position)
    friend.click("Make a street")
    expect friend.value("Pace") == pace and best_canvas(friend) == ""
  }
}

test "a name arrives exactly, and a backdrop too" {
  set_time_limit(120s)
  name = "<b>Tɛnki</b> #1 & 2%"
  maker = open_tab("/")
  maker.click("Big Market")
  take_every_hint(maker)
  maker.click("Make a street")
  enter(maker, "Street’s name", name)
  expect storm(maker) == "0 0 0"
  maker.type("Reach", "5")
  friend = open_tab(steps.share(maker), browser: "friend")
  expect listed(friend) == [name] and friend.texts(css(".story b")) == [name]
  expect friend.attribute(css(".backdrop"), "data-market") == "big_market"
}

test "a bad link is refused plainly, and nothing saved changes" {
  set_time_limit(120s)
  tab = open_tab(lumleys_link())
  tab.type("Reach", "9")
  before = all_saved(tab)
  sound = forged(_ => {})
  for (code, reason) in [
    (sound[..sound.size / 2], "It can’t be read"),
    ("%", "It can’t be read"),
    (forged(it => it.stalls[2].mark = 150), "Its solution doesn’t keep the street dry"),
    (forged(it => it.pace = 0), "breaks the limits"),
    (forged(_ => {}, start: lean_rig()), "dry already"),
  ] {
    tab.visit(address(code))
    expect told(tab).contains(reason) and all_saved(tab) == before and tab.value("Reach") == "9"
    fresh = open_tab(address(code), browser: "fresh")
    expect told(fresh).contains(reason) and all_saved(fresh).is_empty()
  }
}

test "with twenty streets, a new link finds no room, but one of the twenty still opens" {
  set_time_limit(120s)
  tab = open_tab(lumleys_link())
  for _ in 0..19 { tab.click("Make a street") }
  before = all_saved(tab)
  tab.visit(address(forged(it => it.name = "Aberdeen")))
  expect told(tab).contains("no room") and all_saved(tab) == before
  tab.visit(lumleys_link())
  expect tab.texts(css(".own-streets [aria-current] small")) == ["No. 1, received"]
  expect tab.count(css(".notice")) == 0 and all_saved(tab) == before
}

test "a deleted street stays deleted through a reload, and its link starts it afresh" {
  set_time_limit(120s)
  tab = open_tab("/")
  rig_lean(tab)
  _ = storm(tab)
  before = all_saved(tab)
  tab.visit(lumleys_link())
  set_reach(tab, "Isatu", 21)
  tab.click("Let the rain come")
  if each(true, false) {
    delete(tab)
  } else {
    sleep_through(tab, other => {
      open_own(other, 1)
      delete(other)
    })

    tab.click("Skip to the end")
  }

  tab.reload()
  expect all_saved(tab) == before
  tab.visit(lumleys_link())
  expect stars(tab) == [0] and tab.is_disabled("Start over") and best_canvas(tab) == ""
}
