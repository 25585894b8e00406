// Which of a fragment's positions are marked on the table, and where.
import test_tabs { BrowserTab, css }

import ./helpers { card, drawn_at, offer, open_study }
import ./rules/piece { Pose }
import ./rules/shape { Edges }
import ./rules/study { Study }
import ./rules/swatches { swatch_a, swatch_b }

with test_tabs

// B is plain, and waits in the tray.
fn plain_study(cream: F64, length: Int = 30, edges: Edges = Edges {}) -> Study {
  a = swatch_a(
    [(:brown, 3.0), (:red, 2.0), (:gold, 1.0), (:cream, cream)],
    edges: edges,
    length: length,
  )
  var study = Study { title: "Plain", fragments: [a, swatch_b([(:cream, 10.0)], length: 10)] }
  study.place(a.id, Pose {})
  study
}

fn marked(tab: BrowserTab) -> List<Text> { tab.texts(css(".marker")) }

const first_twenty: List<Text> = List.filled_by(20, i => "{i + 1}")

test "of 160 positions, all are listed and the first 20 are marked" {
  tab = open_study(plain_study(20.0))
  expect tab.count(css(".offers li")) == 160
  expect marked(tab) == first_twenty and tab.count(css(".ghosts path")) == 20
  expect tab.is_visible("Only the first 20 are marked on the table. Point at another to mark it.")

  tab.focus(offer(100))
  expect marked(tab) == first_twenty + ["100"]
  tab.focus(offer(2))
  expect marked(tab) == first_twenty
}

test "however many positions there are, at most 20 markers lie apart and on the mat" {
  set_time_limit(120s)
  top = Edges { top: true }
  (cream, length, edges) = each((20.0, 30, Edges {}), (1.0, 5, top), (40.0, 90, top))
  tab = open_study(plain_study(cream, length: length, edges: edges))
  if each(false, true) { tab.resize(390, 800) }
  (mat, boxes) = (tab.bounding_box(css("#table .mat")), tab.bounding_boxes(css(".marker circle")))
  expect boxes.size == min(tab.count(css(".offers li")), 20)
  for i, box in boxes {
    expect mat.x <= box.x + box.width / 2.0 <= mat.x + mat.width
    expect mat.y <= box.y + box.height / 2.0 <= mat.y + mat.height
    expect boxes[..i].all(other => (box.x - other.x).hypot(box.y - other.y) >= box.width)
  }
}

test "one position can be marked by the pointer while another has the focus" {
  tab = open_study(plain_study(20.0))
  tab.focus(offer(100))
  tab.hover(offer(50))
  expect marked(tab) == first_twenty + ["50", "100"] and tab.count(css(".ghosts path")) == 22
  tab.hover(css("h1"))
  expect marked(tab) == first_twenty + ["100"]
}

test "a mark doesn't outlast its line in the list" {
  var study = plain_study(20.0)
  study.placements.clear()
  tab = open_study(study)
  tab.click("Lay it down first")
  tab.click(card("B"))
  tab.hover(offer(50))
  tab.focus(offer(100))
  tab.press("control+z")
  tab.hover(css("h1"))
  tab.click("Redo")
  expect marked(tab) == first_twenty
}

test "the list says nothing of marks if there are just 20 positions" {
  var study = plain_study(6.0, edges: Edges { top: true, right: true })
  study.record(swatch_b([(:cream, 1.5)]))
  tab = open_study(study)
  expect tab.count(css(".offers li")) == 20 and tab.count(css(".unmarked")) == 0
  expect marked(tab) == first_twenty
}

test "dragging reaches a position that isn't marked" {
  tab = open_study(plain_study(20.0))
  tab.hover(card("B"))
  tab.pointer_down()
  tab.point_at(css("#table"), 50.0, 70.0)
  tab.pointer_up()
  expect drawn_at(tab, "B") == "translate(40 60)"
}
