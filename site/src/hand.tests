import test_tabs { BrowserTab, css, open_tab }

import ./helpers { card, drawn_at, sample_tags, tags }

with test_tabs

fn carry_from_tray(tab: BrowserTab, name: Str, x: F64, y: F64) {
  tab.hover(card(name))
  tab.pointer_down()
  tab.point_at(css("#table"), x, y)
}

test "a fragment from the tray snaps to the nearest offer, even from on top of another piece" {
  tab = open_tab("/")
  (x, y, snapped) = each((15.0, 85.0, "translate(47 69)"), (104.0, 60.0, "translate(79 69)"))
  carry_from_tray(tab, "T-09", x, y)
  expect tab.attribute(css(".preview"), "transform") == snapped
  tab.pointer_up()
  expect drawn_at(tab, "T-09") == snapped and tab.count(css(".carried")) == 0
}

test "a placed piece moves by a whole repeat, or goes back to the tray" {
  tab = open_tab("/")
  tab.point_at(css("#table"), 85.0, 8.0)
  tab.pointer_down()
  tab.point_at(css("#table"), 110.0, 20.0)
  tab.pointer_up()
  expect drawn_at(tab, "T-04") == "translate(99 0)"

  tab.point_at(css("#table"), 118.0, 8.0)
  tab.pointer_down()
  tab.point_at(css(".tray"), 300.0, 40.0)
  tab.pointer_up()
  expect tags(tab) == ["T-01", "T-02", "T-03"]
}

test "Escape abandons a drag" {
  tab = open_tab("/")
  carry_from_tray(tab, "T-09", 100.0, 80.0)
  expect tab.count(css(".carried, .preview")) == 2
  tab.press("escape")
  tab.pointer_up()
  expect tags(tab) == sample_tags and tab.count(css(".carried")) == 0
}

test "a fragment with no match can't be dropped on the table" {
  tab = open_tab("/")
  carry_from_tray(tab, "T-10", 140.0, 60.0)
  tab.pointer_up()
  expect tags(tab) == sample_tags and tab.is_visible("T-10 has no position to snap to.")
}

test "a click on a card doesn't lift its piece, even if the mouse slips" {
  tab = open_tab("/")
  tab.point_at(card("T-01"), 30.0, 30.0)
  tab.pointer_down()
  tab.point_at(card("T-01"), 38.0, 32.0)
  tab.pointer_up()
  expect tags(tab) == sample_tags
}

test "a drag that comes back to where it began changes nothing, wherever that was" {
  set_time_limit(120s)
  tab = open_tab("/")
  starts = [
    (card("T-01"), 30.0, 30.0), (card("T-04"), 30.0, 30.0), (card("T-09"), 30.0, 30.0),
    (css("#table"), 20.0, 8.0), (css("#table"), 10.0, 45.0), (css("#table"), 85.0, 8.0),
  ]
  for (target, x, y) in starts {
    tab.point_at(target, x, y)
    tab.pointer_down()
    tab.point_at(css("#table"), 120.0, 60.0)
    tab.point_at(target, x, y)
    tab.pointer_up()
    expect tags(tab) == sample_tags and tab.is_disabled("Undo")
  }
}
