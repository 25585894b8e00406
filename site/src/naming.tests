// Where the names go, on the table and in the mounting diagram, as the browser draws them.
import test_tabs { BoundingBox, BrowserTab, css }

import ./drawing/oddly_named { with_odd_names }
import ./helpers { open_study }
import ./rules/fragment { Fragment }
import ./rules/piece { Piece, Pose }
import ./rules/ragged { Mantle }
import ./rules/shape { Edges }
import ./rules/study { Study }
import ./rules/swatches { Widths, red_gold_indigo, swatch_b, traced }

with test_tabs

fn number(tab: BrowserTab, selector: Str, name: Str) -> F64 {
  tab.attribute(css(selector), name)?.to_float() else panic("{selector} has a {name}")
}

// The boxes of some parts of a picture, in the table's cells.
fn boxes(tab: BrowserTab, picture: Str, parts: Str) -> List<BoundingBox> {
  if tab.count(css("{picture} {parts}")) == 0 { return [] }
  (mat, drawn) = ("{picture} .mat", tab.bounding_box(css("{picture} .mat")))
  (left, top) = (number(tab, mat, "x"), number(tab, mat, "y"))
  scale = number(tab, mat, "width") / drawn.width
  tab.bounding_boxes(css("{picture} {parts}")).map(box => BoundingBox {
    x: left + (box.x - drawn.x) * scale,
    y: top + (box.y - drawn.y) * scale,
    width: box.width * scale,
    height: box.height * scale,
  })
}

// How many cells of the piece the box hides.
fn hidden(piece: Piece, box: BoundingBox) -> F64 {
  var area = 0.0
  for x in piece.left()..piece.right() {
    across = min(F64(x + 1), box.x + box.width) - max(F64(x), box.x)
    for run in piece.column(x).runs {
      (top, bottom) = (F64(piece.top() + run.top), F64(piece.top() + run.bottom))
      area += max(across, 0.0) * max(min(bottom, box.y + box.height) - max(top, box.y), 0.0)
    }
  }

  area
}

fn spans(outer: BoundingBox, inner: BoundingBox) -> Bool {
  outer.x <= inner.x and inner.x + inner.width <= outer.x + outer.width
}

fn holds(outer: BoundingBox, inner: BoundingBox) -> Bool {
  spans(outer, inner) and outer.y <= inner.y and inner.y + inner.height <= outer.y + outer.height
}

fn is_on(box: BoundingBox, piece: Piece) -> Bool {
  hidden(piece, box) > 0.999 * box.width * box.height
}

// Each name is whole, and is on its own piece or has a line to it. Returns how many have a line.
fn check_names(tab: BrowserTab, picture: Str, study: Study) -> Int {
  pieces = study.layout().pieces
  (tags, letters) = (boxes(tab, picture, ".tag rect"), boxes(tab, picture, ".tag text"))
  var line_ends = boxes(tab, picture, ".leader circle").reversed()
  count = line_ends.size
  for i, piece in pieces {
    expect spans(tags[i], letters[i]) and tags[..i].all(other => not other.overlaps(tags[i]))
    expect is_on(tags[i], piece) or (line_ends.pop() is some(end) and is_on(end, piece))
    expect pieces.all(other => other == piece or hidden(other, tags[i]) == 0.0)
    expect 4.0 * hidden(piece, tags[i]) <= F64(piece.shape.area())
  }

  whole = tab.bounding_box(css(picture))
  expect tab.bounding_boxes(css("{picture} .tag rect")).all(tag => holds(whole, tag))
  count
}

// Returns how many names in the diagram have a line.
fn check_both_pictures(tab: BrowserTab, study: Study) -> Int {
  _ = check_names(tab, "#table", study)
  tab.click("Mounting diagram")
  check_names(tab, "#plan", study)
}

// The widest of the lines that are drawn round every piece, in cells.
fn outline_width(tab: BrowserTab) -> F64 {
  number(tab, "#plan > g:nth-child(1 of :has(> .outline)) > [fill='url(#weave)']", "stroke-width")
}

test "a notched fragment's name isn't on the piece in its notch, whichever was laid first" {
  corners = [(0, 0), (20, 0), (20, 20), (15, 20), (15, 5), (5, 5), (5, 20), (0, 20)]
  widths: Widths = [
    (:red, 4.0), (:gold, 3.0), (:indigo, 3.0), (:cream, 3.0), (:brown, 3.0), (:green, 4.0),
  ]
  notched = traced(1, "T-01", corners, widths)
  inner = swatch_b([(:gold, 2.0), (:indigo, 3.0), (:cream, 3.0), (:brown, 2.0)], length: 8)
  var study = Study { title: "Notch", fragments: [] }
  study.record(Fragment { ..notched, edges: Edges { left: true, top: true } })
  study.record(Fragment { ..inner, name: "T-02" })
  study.place(1, Pose {})
  study.place(2, Pose { x: 10, y: 10 })
  if each(false, true) { study.placements.reverse() }

  tab = open_study(study)
  expect study.placements.size == 2 and check_names(tab, "#table", study) == 0
  expect check_both_pictures(tab, study) == 0
}

test "all 40 fragments of a large mantle can be told apart" {
  set_time_limit(120s)
  study = Mantle { width: 130, length: 250, bands: 8, per_band: 5 }.torn(1)
  tab = open_study(study)
  expect check_both_pictures(tab, study) == 0
  standings = tab.texts(css("tbody .badge"))
  expect tab.texts(css("#plan .tag")) == List.filled_by(40, i => {
    "WK-310-{(i + 1).zero_pad(2)}a" + if standings[i] == "Guess" { " ?" } else { "" }
  })
}

// Two fragments that are 130 cm wide, and 125 and 120 long, with `gap` cells between them.
fn two_ends(gap: Int) -> Study {
  widths: Widths = red_gold_indigo() + [(:cream, 124.5)]
  upper = swatch_b(widths, edges: Edges { left: true, top: true, right: true }, length: 125)
  lower = swatch_b(widths, edges: Edges { left: true, bottom: true, right: true }, length: 120)
  var study = Study { title: "Ends", fragments: [Fragment { ..upper, id: 1, name: "A" }, lower] }
  study.place(1, Pose {})
  study.place(2, Pose { y: 250 + gap })
  study
}

test "a scrap between two large fragments is named, and three quarters of it shows" {
  set_time_limit(120s)
  var study = two_ends(10)
  study.record(Fragment { ..swatch_b([(:cream, 5.5)]), id: 3, name: "T-03" })
  study.place(3, Pose { x: 100, y: 250 })
  tab = open_study(study)
  expect check_both_pictures(tab, study) == 1 and tab.texts(css("#plan .tag"))[2] == "T-03 ?"
  expect (11.0 - outline_width(tab)) * (10.0 - outline_width(tab)) >= 0.8 * 110.0
}

test "both edges of a large cloth's firm join show between its stitches" {
  set_time_limit(120s)
  tab = open_study(two_ends(0))
  tab.click("Mounting diagram")
  halo = "#plan .stitches path:first-child"
  stitches = tab.attribute(css(halo), "d")?.bytes.count(letter => letter == 'M') else 0
  expect 0.0 < F64(stitches) * number(tab, halo, "stroke-width") <= 260.0 / 3.0

  // Edges that fit may be a cell apart, and the line round one mustn't reach the other.
  expect outline_width(tab) < 1.0
}

test "whatever its letters, each name is drawn whole, and belongs to its own piece" {
  set_time_limit(120s)
  study = with_odd_names(u64(each(2, 3, 9)))
  _ = check_both_pictures(open_study(study), study)
}
