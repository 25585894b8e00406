import test_tabs { BrowserTab, css, open_tab }

import ./helpers { card, draw_rectangle, sample_tags, status, tags }

with test_tabs

fn problem(tab: BrowserTab) -> Text { tab.texts(css(".problem")).join("") }

fn stripes(tab: BrowserTab) -> Text { tab.name_of(css(".stripe-bar")) }

fn begin_scrap(tab: BrowserTab, name: Str) {
  tab.click("Trace a fragment")
  tab.type("Name", name)
  draw_rectangle(tab, "5", "3")
  for dye in ["Red", "Gold", "Indigo"] { tab.click("Add {dye}") }
  tab.type("Width of stripe 2", "1")
}

test "a new fragment is recorded, and offered at each round of the repeat" {
  tab = open_tab("/")
  begin_scrap(tab, "Scrap")
  tab.click("Bottom loom end")
  tab.click("Save fragment")
  expect stripes(tab) == "Red 2 cm, Gold 1 cm, Indigo 2 cm"
  expect tab.texts(css(".facts")) == ["5 × 3 cm · 1 loom end"]
  expect tab.texts(css(".offers strong"))
    == ["34.5 across, 45 down", "50.5 across, 45 down", "66.5 across, 45 down"]
}

test "the form says what's missing, and can't be saved until nothing is" {
  tab = open_tab("/")
  tab.click("Trace a fragment")
  expect problem(tab) == "Trace the fragment’s outline." and tab.is_disabled("Save fragment")
  draw_rectangle(tab, "7", "3")
  expect problem(tab) == "Add its stripes, in order."
  for dye in ["Red", "Tan", "Gold"] { tab.click("Add {dye}") }
  tab.click("Remove stripe 2")
  expect problem(tab) == "The stripes add up to 4 cm, but the tracing is 7 cm wide."
  tab.click("Repeat to fill")
  tab.type("Name", "T-03")
  expect problem(tab) == "Another fragment is called T-03." and tab.is_disabled("Save fragment")
  tab.type("Name", "T-03b")
  tab.click("Save fragment")
  expect stripes(tab) == "Red 2 cm, Gold 2 cm, Red 2 cm, Gold 1 cm"
}

test "a half-filled record isn't lost to a stray Escape" {
  tab = open_tab("/")
  begin_scrap(tab, "Scrap")
  tab.press("escape")
  tab.click("Keep working")
  expect tab.value("Name") == "Scrap"
  tab.click("Cancel")
  tab.click("Discard")
  tab.click("Trace a fragment")
  expect tab.value("Name") == "T-11" and tab.count(css(".stripe")) == 0
}

test "the browser asks before a reload loses a half-filled record, and only then" {
  set_time_limit(120s)
  tab = open_tab("/")
  tab.click("Trace a fragment")
  tab.reload()
  begin_scrap(tab, "Saved")
  tab.click("Save fragment")
  tab.reload()
  expect tab.browser_messages().is_empty()

  begin_scrap(tab, "Unsaved")
  tab.reload()
  expect tab.browser_messages() == ["Leave site?"]
}

test "a firm piece whose stripes are corrected to clash goes back to the tray" {
  tab = open_tab("/")
  tab.click(card("T-03"))
  tab.click("Edit")
  tab.type("Color of stripe 3", "Purple")
  tab.click("Save fragment")
  expect tags(tab) == ["T-01", "T-02", "T-04 ?"] and status(tab, "T-03") == "No match"
  expect tab.is_visible("T-03 no longer fits where it lay, so it’s back in the tray.")
}

test "two tabs that record a fragment at the same time both keep theirs" {
  set_time_limit(120s)
  (first, second) = (open_tab("/"), open_tab("/"))
  begin_scrap(first, "Ours")
  begin_scrap(second, "Theirs")
  second.click("Save fragment")
  first.type("Name", "Theirs")
  expect problem(first) == "Another fragment is called Theirs."
  first.type("Name", "Ours")
  first.click("Save fragment")
  expect first.texts(css(".tray strong"))[10..] == ["Theirs", "Ours"]
}

test "a deleted record comes back with Undo, where it lay" {
  tab = open_tab("/")
  tab.click(card("T-04"))
  tab.click("Delete")
  tab.click("Delete it")
  expect tab.count(card("T-04")) == 0 and tags(tab).size == 3
  tab.click("Undo")
  expect tags(tab) == sample_tags
}

test "stripes can be put in another order" {
  tab = open_tab("/")
  begin_scrap(tab, "Scrap")
  tab.press_in(css(".rows li:first-child > button"), "space")
  tab.press("down")
  tab.press("space")
  tab.click("Save fragment")
  expect stripes(tab) == "Gold 1 cm, Red 2 cm, Indigo 2 cm"
}
