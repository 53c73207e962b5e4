import test_tabs { BrowserTab, css, open_tab, role, wait }
import ./steps { after_storm, editing, enter, pick, set_reach, storm, watch_to_the_end }

with test_tabs

// The counts are all the rain over columns 80 to 94 for the peppers, 110 to 124 for the bread, and
// 97 to 99 for Chernor's bucket. Of the 320 drops over Alusine's canvas, 2 get past before it
// opens.
test "the report tells each incident, and counts each stall's drops" {
  tab = after_storm(:kroo_town)
  expect tab.texts(css(".headline"))
    == ["Released", "Released", "Blocked", "Runoff", "Never filled", "Never filled"]
  expect tab.texts(css(".trouble .sentence")) == [
    "Alusine’s awning stopped against the COOKERY sign, after 1.2 m of its 2.2 m.",
    "318 drops ran from Alusine’s awning onto Alusine’s rice.",
    "Hawa’s bucket caught 0 of its 50, and 270 drops of rain hit Hawa’s peppers.",
    "Chernor’s bucket caught 47 of its 70, and 161 drops of rain hit Chernor’s Fula bread.",
  ]
  expect tab.texts(css("td")).chunks(5).map(row => row.join(" | ")) == [
    "Kadiatu | 1.8 s | 0 | 0 | 0",
    "Alusine | 5.4 s | 0 | 318 | 318",
    "Hawa | never | 270 | 0 | 270",
    "Chernor | never | 161 | 0 | 161",
  ]
  expect tab.texts(css(".wetness")) == ["dry", "318 drops", "270 drops", "161 drops"]
  expect (tab.count(css(".markers i")), tab.count(css(".markers .trouble"))) == (6, 4)
}

test "each incident has its own time and headline, and its place on the timeline" {
  tab = after_storm(:sani_abacha)
  expect tab.texts(css(".when, .headline")).chunks(2).map(row => row.join(" ")) == [
    "2.7 s Released", "8.5 s Filled late", "11.9 s Filled late", "12.8 s Uncovered",
    "13.0 s Released", "13.7 s Runoff", "14.6 s Released", "15.5 s Runoff", "15.7 s Runoff",
  ]

  // The first is at tick 111 of 724.
  expect (tab.attribute(css(".markers i:first-child"), "style") else "").starts_with("left: 15.33")
}

test "trouble stays marked on the street, and each stall's latest has the label" {
  tab = after_storm(:kroo_town)
  expect tab.count(css(".callout")) == 4
  expect tab.texts(css(".callout text")) == ["Runoff", "Never filled", "Never filled"]
  expect tab.attribute(css(".callout", text: "Runoff"), "transform") == "translate(585 -100)"
}

test "a blocked awning is drawn only as far as it got" {
  tab = after_storm(:kroo_town)
  even_stripes = tab.attribute(css(".stall-1 .awning > path:not(.pale)"), "d") else ""
  expect even_stripes.words().list().filter(word => word.starts_with("M"))
    == ["M480", "M500", "M520", "M540", "M560", "M580"]
}

test "late buckets, gaps and spills each have their own words" {
  tab = after_storm(:sani_abacha)
  expect tab.texts(css(".trouble .sentence")).filter(text => text.contains("rice")) == [
    "91 drops of rain hit Isatu’s rice before Isatu’s awning got there.",
    "60 drops of rain hit Isatu’s rice where no canvas reached.",
    "Isatu’s awning spilled 1 drop on Isatu’s rice while it was still unrolling.",
    "52 drops ran from Isatu’s awning onto Isatu’s rice.",
  ]
  expect tab.texts(css(".wetness"))[2] == "{91 + 60 + 1 + 52} drops"
}

test "water that a bucket pours on the goods is told and counted as runoff" {
  tab = open_tab("/")
  tab.type("Bucket height", "400")
  tab.type("Bucket position", "40")
  watch_to_the_end(tab)
  expect tab.texts(css(".trouble .sentence")).filter(text => text.contains("peppers")) == [
    "183 drops of rain hit Fatmata’s peppers before Fatmata’s awning got there.",
    "27 drops ran from Fatmata’s bucket onto Fatmata’s peppers.",
    "Fatmata’s awning spilled 12 drops on Fatmata’s peppers while it was still unrolling.",
  ]
  expect tab.texts(css("td"))[..5] == ["Fatmata", "9.7 s", "183", "{27 + 12}", "{183 + 27 + 12}"]
}

// The posts are in columns 24 and 61, so Adama's 15 columns leave 23 for Momoh.
test "an awning that's stopped by a fully open neighbor is the only one called blocked" {
  tab = open_tab("/")
  tab.click("Dove Cot")
  tab.type("Reach", "15")
  watch_to_the_end(tab)
  expect tab.is_visible("Momoh’s awning stopped against Adama’s awning, after 2.3 m of its 2.5 m.")
  expect not tab.has_text(css(".incidents"), "blocked each other")
}

test "choosing an incident shows its moment and its place" {
  tab = after_storm(:dove_cot)
  tab.click(css(".sentence", text: "Adama’s awning and Momoh’s awning blocked each other."))
  expect tab.texts(css(".clock")) == ["3.0 s"]
  expect tab.texts(css(".callout.trouble")) == ["Blocked"]
  expect tab.attribute(css(".callout.trouble"), "transform") == "translate(465 -277)"
}

test "the report waits for the storm's end, stays for the mending, and goes with its street" {
  tab = open_tab("/")
  tab.set_frame_rate(4)
  tab.click("Let the rain come")
  expect not tab.is_visible("What happened") and tab.count(css(".markers i")) == 0
  wait(20s)
  expect tab.is_visible("What happened")

  tab.click("Back to the rigging")
  expect tab.is_visible("What happened") and tab.count(css(".callout")) == 0
  expect not tab.is_visible("This storm was before your latest changes.")
  tab.type("Reach", "20")
  expect tab.is_visible("This storm was before your latest changes.")
  tab.click("Dove Cot")
  expect not tab.is_visible("What happened")
}

// Sorie's post is over Fatmata's peppers, and her short awning leaves his roll out in the rain.
test "water that runs off a roll is runoff, and only what follows once it unrolls is a spill" {
  set_time_limit(120s)
  tab = editing()
  pick(tab, "Sorie")
  enter(tab, "From", "5.2")
  tab.click("Rig")
  set_reach(tab, "Fatmata", 14)
  tab.click(role(:button, "Sorie"))
  tab.type("Bucket position", "56")
  expect storm(tab) == "558 266 192"
  expect told_of(tab, "Sorie’s awning", "Fatmata’s peppers")
    == ["6.0 s 17 drops ran from Sorie’s awning onto Fatmata’s peppers."]
  expect told_of(tab, "Sorie’s awning", "spilled")
    == ["12.8 s Sorie’s awning spilled 8 drops on Sorie’s gara cloth while it was still unrolling."]

  tab.type("Bucket position", "52")
  tab.type("Slope", "-5")
  expect storm(tab) == "540 268 192"
  expect told_of(tab, "Sorie’s bucket", "mark") == ["11.9 s Sorie’s bucket reached its mark of 45."]
  expect told_of(tab, "Sorie’s awning", "Fatmata’s peppers") == [
    "6.0 s 16 drops ran from Sorie’s awning onto Fatmata’s peppers.",
    "12.3 s Sorie’s awning spilled 1 drop on Fatmata’s peppers while it was still unrolling.",
  ]
}

// The incidents that mention both, apart from rain on the goods.
fn told_of(tab: BrowserTab, one: Str, another: Str) -> List<Text> {
  tab.texts(css(".when, .sentence"))
    .chunks(2)
    .map(row => row.join(" "))
    .filter(it => it.contains(one) and it.contains(another) and not it.contains("of rain"))
}
