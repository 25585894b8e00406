import json
import test_tabs { css, open_tab }

import ./helpers { card, drawn_at, offer, place, sample_tags, sizes, status, tags }
import ./rules/fragment { Fragment }
import ./rules/shape { Edges }
import ./rules/stripes { Dye, Stripe }
import ./rules/study { Study }
import ./rules/tracing { Tracing, rectangle }

with test_tabs

test "each round of the repeat is listed, and outlined on the table" {
  tab = open_tab("/")
  tab.click(card("T-09"))
  expect tab.texts(css(".offers li")) == [
    "1 23.5 across, 34.5 down Edge fits T-03 54.5 × 48 cm",
    "2 39.5 across, 34.5 down No torn edges meet 60 × 48 cm",
    "3 55.5 across, 34.5 down By the repeat alone 76 × 48 cm",
  ]
  expect tab.texts(css(".facts")) == ["20.5 × 13.5 cm · 1 loom end"]
  expect tab.texts(css(".marker")) == ["1", "2", "3"]
  expect tab.attribute(css(".ghosts path:nth-child(2)"), "transform") == "translate(79 69)"
}

test "pointing at an offer previews it, and its marker places it as a guess" {
  tab = open_tab("/")
  tab.click(card("T-09"))
  tab.hover(offer(3))
  expect tab.attribute(css(".preview"), "transform") == "translate(111 69)"
  expect tags(tab) == sample_tags

  tab.click(css(".marker", text: "2"))
  expect drawn_at(tab, "T-09") == "translate(79 69)" and status(tab, "T-09") == "Guess"
  expect tab.count(css(".preview")) == 0
  expect sizes(tab) == ["37.5 × 48 cm", "60 × 48 cm"]
}

test "a perfect edge fit is still a guess while the stripes match elsewhere" {
  tab = open_tab("/")
  tab.click(offer(1))
  expect tags(tab) == sample_tags + ["T-05 ?"]
  expect tab.is_visible("Its stripes match equally well in 6 positions.")
  expect tab.count(css("#table .stitches")) == 2
}

test "a fragment with one position and a fitting edge is firm, and stays so after a reload" {
  tab = open_tab("/")
  place(tab, "T-06", 1)
  tab.click(offer(1))
  tab.reload()
  expect tags(tab) == sample_tags + ["T-06"] and status(tab, "T-06") == "Firm"
  expect tab.count(css("#table .stitches")) == 4
}

test "lifting a piece turns the one that hung from it into a guess" {
  tab = open_tab("/")
  tab.click(css("[data-name='T-02']"))
  tab.click("Lift off")
  expect tags(tab) == ["T-01", "T-03 ?", "T-04 ?"]
  expect sizes(tab) == ["37.5 × 17 cm", "54.5 × 48 cm"]
}

test "any fragment can start an empty table" {
  tab = open_tab("/")
  for name in ["T-01", "T-02", "T-03", "T-04"] {
    tab.click(card(name))
    tab.click("Lift off")
  }

  expect tab.is_visible("Nothing is on the table yet.") and status(tab, "T-10") == "Not placed"
  tab.click(card("T-09"))
  tab.click("Lay it down first")
  expect status(tab, "T-09") == "Reference" and sizes(tab) == ["20.5 × 13.5 cm"]
}

test "a lone position past an open side isn't called the only one" {
  stripes = [Dye.red, Dye.gold, Dye.tan].map(dye => Stripe { dye, width: 2 })
  head = Fragment {
    id: 1,
    name: "A",
    tracing: Tracing { outline: rectangle(60, 40) },
    stripes: stripes + stripes,
    edges: Edges { top: true, left: true },
  }

  twin = Fragment { ..head, id: 2, name: "B", edges: Edges { top: true } }
  tab = open_tab("/")
  tab.store(:local, "study", json.encode(Study { title: "Twins", fragments: [head, twin] }))
  tab.click("Lay it down first")
  place(tab, "B", 1)
  expect tab.texts(css(".offers li")) == ["1 6 across, 0 down By the repeat alone 12 × 4 cm"]
  expect status(tab, "B") == "Guess"
    and tab.has_text(css(".advice"), "could lie whole rounds further away")
}

test "the rulers and the offers both count from the corner of what's on the table" {
  tab = open_tab("/")
  for name in ["T-01", "T-04"] {
    tab.click(card(name))
    tab.click("Lift off")
  }

  tab.click(card("T-06"))
  expect tab.texts(css(".offers strong"))[0] == "0 across, 12.5 down"
  expect tab.attribute(css("#table .down", text: "10"), "y")?.to_float()?.floor() == 48.0
}

test "a fragment that needs a half turn is outlined the way that it will lie" {
  tab = open_tab("/")
  tab.click(card("T-08"))
  expect tab.texts(css(".offers strong"))[0] == "30 across, 15.5 down, turned"
  outlined = tab.attribute(css(".ghosts path:first-child"), "d")
  tab.click(offer(1))
  expect outlined == tab.attribute(css("[data-name='T-08'] .outline"), "d")
  expect outlined != tab.attribute(css("[data-fragment='T-08'] .outline"), "d")
}
