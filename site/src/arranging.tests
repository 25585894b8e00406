import test_tabs { css, open_tab, wait }

import ./helpers { sample_tags, sizes, tags }

with test_tabs

test "the search places what it can, calls its guesses guesses, and is one step to undo" {
  tab = open_tab("/")
  tab.click("Search for the smallest cloth")
  wait(1s)
  expect tab.is_visible("The smallest cloth found is 68.5 × 48 cm, and holds 9 of 10 fragments.")
  expect sizes(tab) == ["37.5 × 48 cm", "68.5 × 48 cm"]
  expect tags(tab).filter(tag => not tag.ends_with("?")).sorted()
    == ["T-01", "T-02", "T-03", "T-06"]

  tab.click("Search for the smallest cloth")
  wait(1s)
  expect tab.is_visible("The search found nothing better.")
  tab.click("Undo")
  expect tags(tab) == sample_tags
}

test "a change that's made during the search isn't overwritten" {
  tab = open_tab("/")
  tab.press_in(css("[data-offer='2']"), "enter")
  tab.click("Search for the smallest cloth")
  tab.click("Undo")
  wait(1s)
  expect tab.is_visible("The study changed, so the search stopped.") and tags(tab) == sample_tags
}

test "a search that's stopped changes nothing" {
  tab = open_tab("/")
  tab.click("Search for the smallest cloth")
  tab.click("Stop searching")
  wait(1s)
  expect tags(tab) == sample_tags
}
