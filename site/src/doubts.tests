// Joins that look firm at first sight, and what the page says of them.
import test_tabs { BrowserTab, css, open_tab }

import ./helpers { advice, card, offer, open_study, positions, schedule, sizes, status }
import ./rules/shape { Edges }
import ./rules/study { Study }
import ./rules/swatches { Widths, all_of_a, joined, measured, red_gold_indigo, swatch_a, swatch_b }

with test_tabs

fn open_at_b(study: Study) -> BrowserTab {
  tab = open_study(study)
  tab.click(card("B"))
  tab
}

fn repeat(tab: BrowserTab) -> Text { tab.texts(css("#table .repeat")).join("") }

const bordered: Widths = [
  (:brown, 3.0), (:red, 2.0), (:gold, 1.0), (:indigo, 2.0), (:red, 2.0), (:gold, 1.0),
  (:indigo, 1.0),
]

test "a border is left out of the repeat, which gives a piece in the field three positions" {
  tab = open_at_b(joined(swatch_a(bordered), swatch_b([(:indigo, 2.0), (:red, 2.0)]), 6.0))
  expect status(tab, "B") == "Guess"
  expect positions(tab) == ["6 across, 5 down", "11 across, 5 down", "16 across, 0 down"]
  expect repeat(tab) == "The stripes repeat every 5 cm, with a 3 cm border on the left"
  expect sizes(tab)[0] == "12 × 5 cm"
}

test "stripes that reach no selvedge aren't a border" {
  a = swatch_a(bordered, edges: Edges { top: true })
  tab = open_at_b(joined(a, swatch_b([(:indigo, 2.0), (:red, 2.0)]), 6.0))
  expect status(tab, "B") == "Firm" and positions(tab) == ["6 across, 5 down"]
  expect repeat(tab) == ""
}

fn far_side(border: F64) -> Study {
  widths: Widths = [(:red, 2.0), (:gold, 1.0), (:indigo, 1.0), (:brown, border)]
  joined(swatch_a(bordered), swatch_b(widths, edges: Edges { right: true }), 8.0)
}

test "two borders don't fix the width of a field that shows under two rounds" {
  tab = open_at_b(far_side(3.0))
  expect status(tab, "B") == "Guess" and positions(tab) == ["8 across, 5 down"]
  expect advice(tab)
    == "The stripes repeat where it’s joined, so it could lie whole rounds further away."
  expect repeat(tab) == "The stripes repeat every 5 cm, with a 3 cm border on each side"
  expect sizes(tab) == ["12 × 5 cm", "15 × 10 cm"]
  expect tab.has_text(css(".sizes p"), "It may have been both wider and longer.")
}

test "each border's width is given, and the strip of the repeat stops at it" {
  tab = open_study(far_side(1.5))
  expect repeat(tab)
    == "The stripes repeat every 5 cm, with borders of 3 cm on the left and 1.5 cm on the right"
  expect tab.count(css("#table .strip rect")) == 18
  expect tab.attribute(css("#table .strip rect:first-child"), "x") == "6"
}

test "the widths of the borders can be read on a phone" {
  tab = open_study(far_side(1.5))
  tab.resize(390, 800)
  caption = tab.bounding_box(css("#table .repeat"))
  expect 0.0 <= caption.x and caption.x + caption.width <= 390.0
}

test "a border on the right is left out too" {
  a = swatch_a(bordered.reversed(), edges: Edges { right: true, top: true })
  tab = open_at_b(joined(a, swatch_b([(:red, 2.0), (:indigo, 2.0)]), 2.0))
  expect status(tab, "B") == "Guess"
  expect repeat(tab) == "The stripes repeat every 5 cm, with a 3 cm border on the right"
}

fn twice_over(second_gold: F64) -> Widths {
  red_gold_indigo() + [(:cream, 2.0)] + red_gold_indigo(gold: second_gold)
}

test "a piece whose stripes nearly match elsewhere is a guess, and is offered there too" {
  tab = open_at_b(joined(swatch_a(twice_over(1.0)), swatch_b(red_gold_indigo()), 0.0))
  expect status(tab, "B") == "Guess"
    and positions(tab) == ["0 across, 5 down", "7.5 across, 5 down"]
  expect advice(tab) == "It has 2 positions, 1 exact and 1 near."
  expect sizes(tab)[0] == "12.5 × 5 cm"
}

test "the same colors at quite other widths cast no doubt" {
  tab = open_at_b(joined(swatch_a(twice_over(3.0)), swatch_b(red_gold_indigo()), 0.0))
  expect status(tab, "B") == "Firm" and sizes(tab) == ["14.5 × 10 cm"]
}

test "a measured rectangle has no join, on whichever side of it" {
  (a, b) = (swatch_a(twice_over(3.0)), swatch_b(red_gold_indigo()))
  tab = open_at_b(each(joined(a, measured(b), 0.0), joined(measured(a), b, 0.0)))
  expect status(tab, "B") == "Guess"
  expect tab.texts(css(".offers li")) == ["1 0 across, 5 down An edge wasn’t traced 14.5 × 10 cm"]
  expect sizes(tab)[0] == "14.5 × 5 cm" and tab.count(css("#table .stitches")) == 0

  expect schedule(tab) == [
    "A Reference 0 0 14.5 × 5 cm – – –",
    "B Guess 0 5 5.5 × 5 cm – – – Its stripes match only here, but an edge wasn’t traced, so it has no join there.",
  ]
}

test "a guess that shares no thread, where no repeat puts it, is told so" {
  a = swatch_a([(:red, 1.0), (:gold, 1.0), (:red, 2.0)], length: 3)
  b = swatch_b([(:gold, 1.0), (:red, 2.0), (:gold, 1.0), (:red, 1.0)], length: 3)
  var study = joined(measured(a), measured(b), 1.0)
  study.placements[1].pose.y = 6
  tab = open_at_b(study)
  tab.click(offer(1 + (positions(tab).find("6 across, 0 down, turned") else panic("it's listed"))))

  reason = "It shares no thread with another piece, and no repeat on the table puts it there."
  expect status(tab, "B") == "Guess" and sizes(tab) == ["4 × 3 cm", "11 × 3 cm"]
  expect advice(tab) == reason and repeat(tab) == ""
  expect schedule(tab)[1] == "B Guess 6 0 5 × 3 cm, turned – – – {reason}"
}

const by_repeat_alone =
  "Only the repeat says where it goes, so it could lie whole rounds further away."

// B has a loom end, so the repeat's next round is its only position.
fn past_the_side() -> Study {
  round = red_gold_indigo(gold: 1.0)
  var study = joined(swatch_a(round + round), swatch_b(round, edges: Edges { top: true }), 0.0)
  study.lift(2)
  study
}

test "a position by the repeat alone is doubted, both in the tray and once it's taken" {
  tab = open_at_b(past_the_side())
  expect status(tab, "B") == "1 position" and advice(tab) == by_repeat_alone
  expect tab.texts(css(".offers li")) == ["1 10 across, 0 down By the repeat alone 15 × 5 cm"]

  tab.click(offer(1))
  expect status(tab, "B") == "Guess" and advice(tab) == by_repeat_alone
  expect sizes(tab) == ["10 × 5 cm", "15 × 5 cm"]
}

test "a guess whose neighbor is lifted is told that it no longer rests against it" {
  tab = open_tab("/")
  tab.click(card("T-02"))
  tab.click("Lift off")
  tab.click(card("T-03"))
  expect status(tab, "T-03") == "Guess"
  expect advice(tab) == "It no longer rests against stripes that bear it out."
  expect positions(tab) == ["0 across, 16 down"]
  expect tab.has_text(offer(1), "Edges touch, but don’t fit")
}

fn between_selvedges(widths: Widths) -> Study {
  a = swatch_a(all_of_a, edges: Edges { left: true, right: true, top: true })
  joined(a, swatch_b(widths, edges: Edges { left: true, right: true, bottom: true }), 0.0)
}

test "the size is fixed only as far as the finished edges on the table fix it" {
  tab = open_at_b(between_selvedges(all_of_a))
  expect status(tab, "B") == "Firm" and sizes(tab) == ["10.5 × 10 cm"]
  expect tab.has_text(css(".sizes p"), "Finished edges fix both its width and its length.")
  tab.click("Lift off")
  expect tab.has_text(css(".sizes p"), "Two selvedges fix its width. It may have been longer.")
}

test "a piece that's 5 mm too wide between its selvedges is no match" {
  var study = between_selvedges(all_of_a[..4] + [(:brown, 3.5)])
  study.lift(2)
  expect status(open_study(study), "B") == "No match"
}
