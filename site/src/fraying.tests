// What the page shows of tracings that are drawn off the grid.
import test_tabs { BrowserTab, css }

import ./helpers { advice, card, offer, open_study, positions, sizes, status }
import ./rules/sample
import ./rules/study { Study }
import ./rules/swatches { Widths, all_of_a, joined, red_gold_indigo, swatch_a, swatch_b }

with test_tabs

fn with_t06_moved(down_mm: Int) -> Study {
  var study = sample.study()
  for edit point in study.fragments[5].tracing.outline { point.y += down_mm }
  study
}

test "T-06 is offered where it came from when it's drawn 1 mm further down" {
  tab = open_study(with_t06_moved(1))
  tab.click(card("T-06"))
  expect positions(tab) == ["0 across, 26.5 down"]
  expect tab.texts(css(".offers .fitting")) == ["Edge fits T-02, T-03"]
  outlined = tab.attribute(css(".ghosts path"), "d")
  expect outlined != tab.attribute(css("[data-fragment='T-06'] .outline"), "d")

  tab.click(offer(1))
  expect tab.attribute(css("[data-name='T-06'] .outline"), "d") == outlined
}

test "a piece that's squeezed in is firm, and so are those that it's squeezed between" {
  tab = open_study(with_t06_moved(each(1, 3)))
  tab.click(card("T-06"))
  tab.click(offer(1))
  expect ["T-02", "T-03", "T-06"].all(name => status(tab, name) == "Firm")
}

// A is traced 5.4 cm long, so its last row is fray, and B was saved lying on that.
fn open_on_fray(widths: Widths) -> BrowserTab {
  var a = swatch_a(all_of_a)
  for i in 2..4 { a.tracing.outline[i].y += 4 }
  tab = open_study(joined(a, swatch_b(widths), 0.0))
  tab.click(card("B"))
  tab
}

test "a piece that lies on fray keeps that position, until it's lifted" {
  tab = open_on_fray(red_gold_indigo())
  expect status(tab, "B") == "Firm" and positions(tab) == ["0 across, 5 down"]
  expect sizes(tab) == ["10.5 × 10 cm"]

  tab.click("Lift off")
  expect positions(tab) == ["0 across, 5.5 down"]
  tab.click(offer(1))
  expect status(tab, "B") == "Firm" and sizes(tab) == ["10.5 × 10.5 cm"]
}

test "so does one whose position is near" {
  tab = open_on_fray(red_gold_indigo(gold: 1.0, indigo: 2.5))
  expect status(tab, "B") == "Guess" and positions(tab) == ["0 across, 5 down"]
  expect advice(tab) == "Its stripes differ from those of A. Its one position is near."
  expect tab.texts(css(".offers .difference")) == ["Near, differs by 0.5 cm"]
  expect sizes(tab) == ["10.5 × 5.5 cm", "10.5 × 10 cm"]

  tab.click("Lift off")
  expect status(tab, "B") == "1 near position" and positions(tab) == ["0 across, 5.5 down"]
}
