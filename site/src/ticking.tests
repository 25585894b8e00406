// Joins that are checked by eye, from the tick box to the mounting diagram.
import json
import test_tabs { BrowserTab, css, open_tab, role, wait }

import ./helpers {
  advice, card, drawn_at, offer, open_study, sample_tags, schedule, sizes, status, tags,
}
import ./rules/piece { Pose }
import ./rules/study { Study }
import ./rules/swatches {
  measured, red_gold_indigo, short_seam_pair, short_seam_trio, swatch_b, swatch_c,
}

with test_tabs

fn box(name: Str) -> Text { role(:checkbox, name) }

// Opens a piece's panel, and reads its boxes.
fn boxes(tab: BrowserTab, name: Str) -> List<Text> {
  tab.click(card(name))
  tab.texts(css(".ticks label")).map(other => {
    if tab.is_checked(box(other)) { "{other} ticked" } else { other }
  })
}

fn toggle(tab: BrowserTab, name: Str, other: Str) {
  tab.click(card(name))
  tab.click(box(other))
}

fn open_ticked(study: Study) -> BrowserTab {
  tab = open_study(study)
  toggle(tab, "B", "A")
  tab
}

fn standing_of_b(tab: BrowserTab) -> (Text, List<Text>) { (status(tab, "B"), boxes(tab, "B")) }

const firm_by_eye: (Text, List<Text>) = ("Firm", ["A ticked"])
const unticked_guess: (Text, List<Text>) = ("Guess", ["A"])

test "a tick makes a short seam firm, shows from both sides, and is taken off from either" {
  set_time_limit(120s)
  tab = open_study(short_seam_pair())
  expect standing_of_b(tab) == unticked_guess and sizes(tab) == ["10.5 × 5 cm", "10.5 × 10 cm"]
  expect tab.texts(css(".ticks legend")) == ["Checked by eye"]

  toggle(tab, "B", "A")
  expect standing_of_b(tab) == firm_by_eye and sizes(tab) == ["10.5 × 10 cm"]
  expect boxes(tab, "A") == ["B ticked"] and tab.count(css("#table .stitches")) == 1

  toggle(tab, "A", "B")
  expect standing_of_b(tab) == unticked_guess and sizes(tab) == ["10.5 × 5 cm", "10.5 × 10 cm"]
  expect tab.count(css("#table .stitches")) == 0
  expect tab.stored(:local, "study") == json.encode(short_seam_pair())
}

test "a piece that's firm by a tick holds the next one firm" {
  set_time_limit(120s)
  tab = open_study(short_seam_trio())
  expect tags(tab) == ["A", "B ?", "C ?"]
  expect boxes(tab, "B") == ["A", "C"] and boxes(tab, "A") == ["B"]
  toggle(tab, "A", "B")
  expect [status(tab, "B"), status(tab, "C")] == ["Firm", "Firm"] and sizes(tab) == ["10.5 × 15 cm"]
}

test "a tick between two guesses stays, and makes neither firm" {
  set_time_limit(120s)
  tab = open_study(short_seam_trio())
  toggle(tab, "B", "C")
  expect tags(tab) == ["A", "B ?", "C ?"] and sizes(tab) == ["10.5 × 5 cm", "10.5 × 15 cm"]
  expect boxes(tab, "B") == ["A", "C ticked"] and boxes(tab, "C") == ["B ticked"]
}

test "a lifted piece loses its tick, and Undo brings it back" {
  set_time_limit(120s)
  tab = open_ticked(short_seam_pair())
  tab.click("Lift off")
  expect boxes(tab, "A").is_empty() and boxes(tab, "B").is_empty()
  expect not tab.is_visible("Checked by eye")
  tab.click(offer(1))
  expect drawn_at(tab, "B") == "translate(0 10)" and standing_of_b(tab) == unticked_guess

  for _ in 0..2 { tab.click("Undo") }
  expect standing_of_b(tab) == firm_by_eye
  tab.click("Undo")
  expect standing_of_b(tab) == unticked_guess and tab.is_disabled("Undo")
}

test "ticking and unticking are undone by the keys, while the box has the focus" {
  tab = open_ticked(short_seam_pair())
  tab.click(box("A"))
  tab.press("ctrl+z")
  expect tab.is_focused(box("A")) and tab.is_checked(box("A")) and status(tab, "B") == "Firm"
  tab.press("ctrl+z")
  expect not tab.is_checked(box("A")) and status(tab, "B") == "Guess"
}

test "a tick is saved, and outlasts a renaming but no other correction" {
  set_time_limit(120s)
  tab = open_ticked(short_seam_pair())
  tab.reload()
  expect standing_of_b(tab) == firm_by_eye
  for choice in ["Study", "Save to a file", "Study", "Start a new study", "Close it"] {
    tab.click(choice)
  }

  tab.add_file("swatches.json", "application/json", tab.downloads()[0].body)
  tab.type(css("input[type=file]"), "swatches.json")
  expect standing_of_b(tab) == firm_by_eye

  tab.click("Edit")
  tab.type("Name", "Fringe")
  tab.click("Save fragment")
  expect status(tab, "Fringe") == "Firm" and boxes(tab, "A") == ["Fringe ticked"]

  tab.click(card("Fringe"))
  for choice in ["Edit", "Left selvedge", "Save fragment"] { tab.click(choice) }
  expect drawn_at(tab, "Fringe") == "translate(0 10)"
  expect status(tab, "Fringe") == "Guess" and boxes(tab, "Fringe") == ["A"]
}

test "the search leaves a ticked piece where it is, and builds on it" {
  var study = short_seam_trio()
  study.lift(3)
  tab = open_ticked(study)
  tab.click("Search for the smallest cloth")
  wait(1s)
  expect drawn_at(tab, "B") == "translate(0 10)" and drawn_at(tab, "C") == "translate(0 20)"
  expect boxes(tab, "B") == ["A ticked", "C"]
  expect [status(tab, "B"), status(tab, "C")] == ["Firm", "Firm"]
}

test "the sample opens with no ticks" {
  set_time_limit(120s)
  tab = open_tab("/")
  expect sample_tags == tags(tab)
  expect ["T-01", "T-02", "T-03", "T-04", "T-05"].map(name => boxes(tab, name).join(", "))
    == ["T-02, T-04", "T-01, T-03", "T-02", "T-01", ""]
}

test "two tabs share the ticks" {
  first = open_study(short_seam_trio())
  second = open_tab("/")
  toggle(first, "B", "A")
  toggle(second, "B", "C")
  expect boxes(first, "B") == ["A ticked", "C ticked"] and boxes(second, "A") == ["B ticked"]
}

test "a tick isn't put on a piece that another tab has moved unseen" {
  tab = open_study(short_seam_pair())
  tab.click(card("B"))
  var moved = short_seam_pair()
  moved.place(2, Pose { y: 11 })
  tab.store(:local, "study", json.encode(moved), is_heard: false)
  tab.click(box("A"))
  expect not tab.is_checked(box("A")) and tab.stored(:local, "study") == json.encode(moved)
  expect tab.is_visible("The study has just changed, perhaps in another tab. Look, and try again.")
}

fn advice_for(tab: BrowserTab, name: Str) -> Text {
  tab.click(card(name))
  advice(tab)
}

const thanks_to_a_tick =
  "Its stripes match only here, and it’s firm thanks to a join that was checked by eye."

test "a ticked join is stitched in the diagram, and marked on both sides in the schedule" {
  tab = open_ticked(short_seam_pair())
  expect advice(tab) == thanks_to_a_tick
  expect schedule(tab)
    == ["A Reference 0 0 10.5 × 5 cm B (by eye) – –", "B Firm 0 5 5.5 × 5 cm A (by eye) – –"]
  expect tab.count(css("#plan .stitches")) == 1 and tab.count(css("#plan .hatched")) == 0
  expect tab.texts(css("#plan .firm-size"))
    == ["From firm joins alone, the cloth was at least 10.5 × 10 cm."]
}

test "only the ticked join is marked, though both pieces are firm thanks to it" {
  tab = open_ticked(short_seam_trio())
  expect ["B", "C"].all(name => advice_for(tab, name) == thanks_to_a_tick)
  expect schedule(tab)[1..]
    == ["B Firm 0 5 5.5 × 5 cm A (by eye), C – –", "C Firm 0 10 5.5 × 5 cm B – –"]
}

test "a tick between two guesses is a guessed join, and they have the usual reason" {
  tab = open_study(short_seam_trio())
  toggle(tab, "B", "C")
  reason = "Its stripes match only here, but that depends on another guess."
  expect schedule(tab)[1..] == [
    "B Guess 0 5 5.5 × 5 cm – C (by eye) – {reason}",
    "C Guess 0 10 5.5 × 5 cm – B (by eye) – {reason}",
  ]
  expect tab.count(css("#plan .stitches")) == 0
}

test "a tick on a join that fits changes only the schedule" {
  var study = short_seam_pair()
  study.record(swatch_b(red_gold_indigo()))
  tab = open_ticked(study)
  is_kept = each(true, false)
  if not is_kept { tab.click(box("A")) }
  expect status(tab, "B") == "Firm" and sizes(tab) == ["10.5 × 10 cm"]
  expect advice(tab)
    == "Its stripes match only here, and its torn edge fits a piece that isn’t a guess."
  expect schedule(tab)[1] == "B Firm 0 5 5.5 × 5 cm {if is_kept { "A (by eye)" } else { "A" }} – –"
}

test "a ticked rectangle keeps its tick, and is a guess that says why" {
  var study = short_seam_pair()
  study.record(measured(study.fragments[each(0, 1)]))
  tab = open_ticked(study)
  expect standing_of_b(tab) == ("Guess", ["A ticked"]) and sizes(tab)[0] == "10.5 × 5 cm"
  reason =
    "Its stripes match only here, but an edge wasn’t traced, so its ticked join can’t be firm."
  expect schedule(tab)[1] == "B Guess 0 5 5.5 × 5 cm – A (by eye) – {reason}"
}

test "beside a guess that differs, a piece that's firm by a tick still isn't said to fit" {
  var study = short_seam_trio()
  study.record(swatch_c(red_gold_indigo(gold: 1.0, indigo: 2.5)))
  tab = open_ticked(study)
  toggle(tab, "B", "C")
  expect tags(tab) == ["A", "B", "C ?"]
  expect advice(tab)
    == "It’s firm thanks to a join that was checked by eye. Its one position is near only because a guess differs from it."
  expect advice_for(tab, "C") == "Its stripes differ from those of A, B. Its one position is near."
}
