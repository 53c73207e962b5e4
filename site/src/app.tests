import test_tabs { css, open_tab }

with test_tabs

test "each street shows its own buckets, with their marks" {
  tab = open_tab("/")
  expect tab.texts(css(".bucket")) == ["40", "45", "45"]
  expect tab.attribute(css(".stall-1 .bucket"), "transform") == "translate(645 -250)"
  tab.click("Kroo Town Road")
  expect tab.texts(css(".bucket")) == ["15", "55", "50", "70"]
}
