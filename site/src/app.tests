import test_tabs { css, open_tab }
import ./helpers { sample_tags, sizes, tags }

with test_tabs

test "the table opens on the sample, with its guess marked and its firm joins stitched" {
  tab = open_tab("/")
  expect tags(tab) == sample_tags
  expect tab.count(css("#table .stitches")) == 2
  expect tab.attribute(css("[data-name=T-02] .outline"), "stroke-dasharray") == "none"
  expect tab.attribute(css("[data-name=T-04] .outline"), "stroke-dasharray") != "none"
  expect tab.texts(css("#table .repeat")) == ["The stripes repeat every 16 cm"]
  expect tab.attribute(css("#table .across", text: "30"), "x") == "60"
}

test "the tray says how each fragment stands" {
  tab = open_tab("/")
  expect tab.texts(css(".tray li")) == [
    "T-01 Reference", "T-02 Firm", "T-03 Firm", "T-04 Guess", "T-05 6 positions", "T-06 1 position",
    "T-07 2 positions", "T-08 3 positions", "T-09 3 positions", "T-10 No match",
  ]
}

test "the smallest cloth is given without the guess, and with it" {
  tab = open_tab("/")
  expect sizes(tab) == ["37.5 × 48 cm", "54.5 × 48 cm"]
  expect tab.texts(css(".sizes p"))
    == ["Two loom ends fix its length. It may have been wider. Placed so far: 4 of 10."]
  expect tab.attribute(css(".smallest-cloth"), "width") == "109"
}

test "the table, the diagram and the editor all fit a phone" {
  tab = open_tab("/")
  tab.resize(390, 800)
  expect not tab.overflows_horizontally(css("html, main"))
  tab.click("Mounting diagram")
  expect not tab.overflows_horizontally(css("html, main"))
  tab.click("Trace a fragment")
  expect not tab.overflows_horizontally(css("dialog"))
}

test "the page survives someone pressing things at random" {
  set_time_limit(120s)
  tab = open_tab("/")
  tab.run_random_steps(40)
  expect tab.count(css("h1")) == 1
}
