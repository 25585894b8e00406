// Correcting the outline of a piece that's on the table.
import test_tabs { BrowserTab, css }

import ./helpers { card, open_study, schedule, sizes }
import ./rules/study { Study }
import ./rules/swatches { Widths, all_of_a, joined, red_gold_indigo, swatch_a, swatch_b }
import ./rules/tracing { Point }

with test_tabs

// Each outline begins 5 cm from the sheet's top left corner, so that it can grow.
fn open_to_edit(take study: Study, name: Str) -> BrowserTab {
  for edit fragment in study.fragments {
    for edit point in fragment.tracing.outline {
      point = Point { x: point.x + 50, y: point.y + 50 }
    }
  }

  tab = open_study(study)
  tab.click(card(name))
  tab.click("Edit")
  tab
}

fn drag_corners(tab: BrowserTab, corners: [(Int, Int)], across: Int, down: Int) {
  for (x, y) in corners {
    tab.point_at(css("#sheet"), F64(x), F64(y))
    tab.pointer_down()
    tab.point_at(css("#sheet"), F64(x + across), F64(y + down))
    tab.pointer_up()
  }
}

test "correcting the reference's top edge leaves its seam where it was" {
  (down, size, length) = each((5, "10.5 × 9.5 cm", "4.5"), (-5, "10.5 × 10.5 cm", "5.5"))
  tab = open_to_edit(joined(swatch_a(all_of_a), swatch_b(red_gold_indigo()), 0.0), "A")
  drag_corners(tab, [(60, 50), (155, 50)], 0, down)
  tab.click("Save fragment")
  expect sizes(tab) == [size]
  expect schedule(tab)
    == ["A Reference 0 0 10.5 × {length} cm B – –", "B Firm 0 {length} 5.5 × 5 cm A – –"]
}

const gold_indigo_cream: Widths = [(:gold, 1.0), (:indigo, 2.0), (:cream, 2.0)]

test "widening a piece to the left leaves its threads where they were" {
  tab = open_to_edit(joined(swatch_a(all_of_a), swatch_b(gold_indigo_cream), 2.5), "B")
  drag_corners(tab, [(50, 50), (50, 100)], -5, 0)
  tab.type("Width of stripe 1", "1.5")
  tab.click("Save fragment")
  expect schedule(tab)[1] == "B Firm 2 5 5.5 × 5 cm A – –"
}

test "so does widening it to the right, if it lies turned" {
  var b = swatch_b(gold_indigo_cream.reversed())
  for edit point in b.tracing.outline { point = Point { x: 50 - point.x, y: 50 - point.y } }
  var study = joined(swatch_a(all_of_a), b, 2.5)
  study.placements[1].pose.is_turned = true

  tab = open_to_edit(study, "B")
  drag_corners(tab, [(100, 50), (100, 100)], 5, 0)
  tab.type("Width of stripe 3", "1.5")
  tab.click("Save fragment")
  expect schedule(tab)[1] == "B Firm 2 5 5.5 × 5 cm, turned A – –"
}

test "so does widening it at the top of its sheet, if it was traced on its side" {
  var b = swatch_b(gold_indigo_cream)
  for edit point in b.tracing.outline { point = Point { x: 50 - point.y, y: point.x } }
  b.tracing.warp = 90

  tab = open_to_edit(joined(swatch_a(all_of_a), b, 2.5), "B")
  drag_corners(tab, [(50, 50), (100, 50)], 0, -5)
  tab.type("Width of stripe 1", "1.5")
  tab.click("Save fragment")
  expect schedule(tab)[1] == "B Firm 2 5 5.5 × 5 cm A – –"
}
