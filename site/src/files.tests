import test_tabs { css, open_blank_tab, open_tab, role, wait }

import ./helpers { offer, place, sample_tags, tags }

with test_tabs

test "Undo and Redo go a step at a time, and a click that changed nothing isn't a step" {
  tab = open_tab("/")
  place(tab, "T-06", 1)
  tab.click(offer(1))
  tab.press("ctrl+z")
  expect tags(tab) == sample_tags and tab.is_disabled("Undo")
  tab.click("Redo")
  expect tags(tab) == sample_tags + ["T-06"] and tab.is_disabled("Redo")
}

test "two tabs share the study, and neither can undo the other's work" {
  set_time_limit(120s)
  (first, second) = (open_tab("/"), open_tab("/"))
  place(first, "T-06", 1)
  place(second, "T-09", 1)
  expect tags(first) == sample_tags + ["T-06", "T-09 ?"] and first.is_disabled("Undo")
}

test "a study goes to a file and comes back" {
  tab = open_tab("/")
  tab.type("Name of the study", "Tomb 4")
  place(tab, "T-06", 1)
  tab.click("Study")
  tab.click("Save to a file")
  tab.click("Study")
  tab.click("Start a new study")
  expect tab.is_visible("No fragments yet") and tags(tab).is_empty()

  file = tab.downloads()[0]
  expect file.name == "Tomb 4.json"
  tab.add_file(file.name, "application/json", file.body)
  tab.type(css("input[type=file]"), file.name)
  expect tags(tab) == sample_tags + ["T-06"] and tab.value("Name of the study") == "Tomb 4"
}

test "a file that isn't a study changes nothing" {
  tab = open_tab("/")
  tab.add_file("notes.json", "application/json", "[1, 2]")
  tab.type(css("input[type=file]"), "notes.json")
  expect tab.is_visible("That file isn’t a study from this page, or it’s damaged.")
  expect tags(tab) == sample_tags
}

test "someone's own records aren't closed without asking" {
  var own = sample.study()
  own.delete(10)
  tab = open_tab("/")
  tab.store(:local, "study", json.encode(own))
  tab.click("Study")
  tab.click("Open the sample")
  (answer, fragments) = each(("Cancel", 9), ("Close it", 10))
  tab.click(answer)
  expect tab.count(css("[data-fragment]")) == fragments
}

test "a saved study that can't be read is reported" {
  tab = open_blank_tab()
  tab.store(:local, "study", "moth-eaten")
  tab.visit("/")
  expect tab.has_text(role(:alert), "can’t be read") and tags(tab) == sample_tags
}

test "a move that would leave the saved study unreadable is refused" {
  set_time_limit(120s)

  // The third piece is as far down as a saved study allows, and T-09 would start below it.
  var far = sample.study()
  far.title = "Tomb 4"
  drop = 5000 - far.placements[2].pose.y
  for edit placement in far.placements { placement.pose.y += drop }

  tab = open_tab("/")
  tab.store(:local, "study", json.encode(far))
  if each(false, true) { tab.click("Search for the smallest cloth") } else { place(tab, "T-09", 1) }
  wait(1s)
  is_told =
    tab.is_visible("That’s more than 25 m from where the layout began, so nothing has moved.")
  is_found = tab.screen().contains("The smallest cloth found")
  tab.reload()
  expect tab.value("Name of the study") == "Tomb 4" and tags(tab) == sample_tags
  expect is_told and not is_found
}

test "a study that was saved with pieces that clash opens with all its records" {
  // The page used to save this, after a correction to the first piece.
  var clashing = Study { ..sample.study(), title: "Tomb 4" }
  clashing.fragments[0].stripes[0].dye = :purple

  tab = open_blank_tab()
  is_in_a_file = each(false, true)
  if not is_in_a_file { tab.store(:local, "study", json.encode(clashing)) }
  tab.visit("/")
  if is_in_a_file {
    tab.add_file("tomb.json", "application/json", json.encode(clashing))
    tab.type(css("input[type=file]"), "tomb.json")
  }

  expect tab.value("Name of the study") == "Tomb 4" and tab.count(css("[data-fragment]")) == 10
  expect tags(tab) == ["T-01", "T-04 ?"]
  expect tab.is_visible("2 pieces couldn’t lie as saved, and went back to the tray.")
}

test "a saved study that can't be read can still be taken away, even after other work" {
  tab = open_blank_tab()
  tab.store(:local, "study", "moth-eaten")
  tab.visit("/")
  if each(false, true) { tab.click(offer(1)) }
  if each(false, true) { tab.reload() }
  tab.click("Study")
  tab.click("Save the unreadable study")
  expect tab.downloads().map(file => file.text()) == ["moth-eaten"]
}
