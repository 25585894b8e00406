import test_tabs { css, open_tab }

with test_tabs

test "the table opens on the sample, with its guess marked and its firm joins stitched" {
  tab = open_tab("/")
  expect tab.texts(css("#table .tag")) == ["T-01", "T-02", "T-03", "T-04 ?"]
  expect tab.count(css("#table .stitches")) == 2
  expect tab.attribute(css("[data-name=T-02] .outline"), "stroke-dasharray") == "none"
  expect tab.attribute(css("[data-name=T-04] .outline"), "stroke-dasharray") != "none"
  expect tab.texts(css("#table .repeat")) == ["The stripes repeat every 16 cm"]
  expect tab.attribute(css("#table .across", text: "30"), "x") == "60"
}
