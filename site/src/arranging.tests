import test_tabs { css, open_tab, wait }

import ./helpers { open_study, sample_tags, sizes, status, tags }
import ./rules/fragment { Fragment }
import ./rules/study { Study }
import ./rules/swatches { measured, red_gold_indigo, swatch_a, swatch_b }

with test_tabs

test "the search places what it can, calls its guesses guesses, and is one step to undo" {
  tab = open_tab("/")
  tab.click("Search for the smallest cloth")
  wait(1s)
  expect tab.is_visible("The smallest cloth found is 68.5 × 48 cm, and holds 9 of 10 fragments.")
  expect sizes(tab) == ["37.5 × 48 cm", "68.5 × 48 cm"]
  expect tags(tab).filter(tag => not tag.ends_with("?")).sorted()
    == ["T-01", "T-02", "T-03", "T-06"]

  tab.click("Search for the smallest cloth")
  wait(1s)
  expect tab.is_visible("The search found nothing better.")
  tab.click("Undo")
  expect tags(tab) == sample_tags
}

test "a change that's made during the search isn't overwritten" {
  tab = open_tab("/")
  tab.press_in(css("[data-offer='2']"), "enter")
  tab.click("Search for the smallest cloth")
  tab.click("Undo")
  wait(1s)
  expect tab.is_visible("The study changed, so the search stopped.") and tags(tab) == sample_tags
}

test "a search that's stopped changes nothing" {
  tab = open_tab("/")
  tab.click("Search for the smallest cloth")
  tab.click("Stop searching")
  wait(1s)
  expect tags(tab) == sample_tags
}

test "a large stray fragment doesn't stall a search from an empty table" {
  a = swatch_a(red_gold_indigo() + [(:cream, 2.0)] + red_gold_indigo(gold: 3.0))
  stray = Fragment { ..measured(swatch_b([(:black, 20.0)], length: 20)), id: 3, name: "Black" }
  tab = open_study(Study { title: "Stray", fragments: [a, swatch_b(red_gold_indigo()), stray] })
  tab.click("Search for the smallest cloth")
  wait(1s)
  expect tags(tab) == ["A", "B"] and sizes(tab) == ["14.5 × 10 cm"]
  expect status(tab, "Black") == "No match"
}
