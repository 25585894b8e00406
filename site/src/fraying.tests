// What the page shows of tracings that are drawn off the grid.
import test_tabs { BrowserTab, css }

import ./helpers { card, offer, open_study, positions, status }
import ./rules/ragged { Mantle }
import ./rules/sample
import ./rules/study { Study }

with test_tabs

fn with_t06_moved(down_mm: Int) -> Study {
  var study = sample.study()
  for edit point in study.fragments[5].tracing.outline { point.y += down_mm }
  study
}

test "T-06 is offered where it came from when it's drawn 1 mm further down" {
  tab = open_study(with_t06_moved(1))
  tab.click(card("T-06"))
  expect positions(tab) == ["0 across, 26.5 down"]
  expect tab.texts(css(".offers .fitting")) == ["Edge fits T-02, T-03"]
  outlined = tab.attribute(css(".ghosts path"), "d")
  expect outlined != tab.attribute(css("[data-fragment='T-06'] .outline"), "d")

  tab.click(offer(1))
  expect tab.attribute(css("[data-name='T-06'] .outline"), "d") == outlined
}

test "a piece that's squeezed in is firm, and so are those that it's squeezed between" {
  tab = open_study(with_t06_moved(each(1, 3)))
  tab.click(card("T-06"))
  tab.click(offer(1))
  expect ["T-02", "T-03", "T-06"].all(name => status(tab, name) == "Firm")
}
