// Near positions, from the tray to the mounting diagram.
import test_tabs { BrowserTab, css, wait }

import ./helpers {
  advice, card, drawn_at, offer, open_study, place, positions, schedule, sizes, status, tags,
}
import ./rules/fragment { Fragment }
import ./rules/piece { Pose }
import ./rules/shape { Edges }
import ./rules/study { Study }
import ./rules/swatches { Widths, all_of_a, joined, red_gold_indigo, swatch_a, swatch_b, swatch_c }

with test_tabs

const a = swatch_a(all_of_a)
const exact_b = swatch_b(red_gold_indigo())
const near_b = swatch_b(red_gold_indigo(gold: 1.0, indigo: 2.5))

// The first is the reference, and the rest are in the tray.
fn open_with(fragments: [Fragment]) -> BrowserTab {
  var study = Study { title: "Swatches", fragments }
  study.place(fragments[0].id, Pose {})
  open_study(study)
}

fn offers(tab: BrowserTab) -> List<Text> { tab.texts(css(".offers li")) }

test "a stripe that's 5 mm out gives one near position, where the piece is a guess" {
  set_time_limit(120s)
  tab = open_with([a, near_b])
  expect status(tab, "B") == "1 near position"
  expect offers(tab) == ["1 0 across, 5 down Edge fits A 10.5 × 10 cm Near, differs by 0.5 cm"]
  expect advice(tab)
    == "It has 1 near position, with stripes 5 mm out. Choose it to lay the fragment down."

  tab.click(if each(false, true) { offer(1) } else { css(".marker") })
  if each(false, true) { tab.reload() }
  tab.click(card("B"))
  expect status(tab, "B") == "Guess" and drawn_at(tab, "B") == "translate(0 10)"
  expect advice(tab) == "Its stripes differ from those of A. Its one position is near."
  expect sizes(tab) == ["10.5 × 5 cm", "10.5 × 10 cm"]
}

test "a near position is dragged to and undone like any other" {
  tab = open_with([a, near_b])
  tab.hover(card("B"))
  tab.pointer_down()
  tab.point_at(css("#table"), 20.0, 20.0)
  tab.pointer_up()
  expect drawn_at(tab, "B") == "translate(0 10)"
  tab.click("Undo")
  expect tags(tab) == ["A"] and status(tab, "B") == "1 near position"
}

test "a stripe that's too wide, or one that the reference lacks, is no match" {
  thin_brown: Widths = [(:red, 2.0), (:gold, 1.0), (:brown, 0.5), (:indigo, 2.0)]
  tab = open_with([a, swatch_b(each(red_gold_indigo(gold: 3.0), thin_brown))])
  expect status(tab, "B") == "No match" and offers(tab).is_empty()
}

const twice_a = swatch_a(red_gold_indigo() + [(:cream, 2.0), (:red, 2.0), (:gold, 1.0)])

test "near and exact positions share the list, and the longer seam comes first" {
  tab = open_with([twice_a, near_b])
  expect status(tab, "B") == "2 positions"
  expect offers(tab) == [
    "1 0 across, 5 down Edge fits A 10.5 × 10 cm Near, differs by 0.5 cm",
    "2 7.5 across, 5 down Edge fits A 13 × 10 cm",
  ]
  expect advice(tab) == "It has 2 positions, 1 exact and 1 near. Choose one to try it as a guess."

  tab.click(offer(1))
  expect status(tab, "B") == "Guess"
  expect advice(tab)
    == "Its stripes differ from those of A. It has 2 positions, 1 exact and 1 near."
  tab.click(offer(2))
  expect status(tab, "B") == "Guess" and advice(tab) == "It has 2 positions, 1 exact and 1 near."
}

test "with seams as long, an exact position goes before a near one on its left" {
  tab = open_with([
    swatch_a(red_gold_indigo() + [(:cream, 2.0)] + red_gold_indigo(gold: 1.0, indigo: 2.5)),
    near_b,
  ])
  expect positions(tab) == ["7.5 across, 5 down", "0 across, 5 down"]
}

test "a near position's marker is a square, which the key explains" {
  tab = open_with([twice_a, near_b])
  expect tab.texts(css(".marker:has(rect)")) == ["1"]
  expect tab.texts(css(".marker:has(circle)")) == ["2"]
  expect tab.texts(css(".legend .near")) == ["Near position, 5 mm out"]
}

fn with_c_waiting() -> Study {
  var study = joined(a, exact_b, 0.0)
  study.record(swatch_c(red_gold_indigo(gold: 1.0, indigo: 2.5)))
  study
}

test "a firm piece stays firm when a guess differs from it" {
  tab = open_study(with_c_waiting())
  expect status(tab, "B") == "Firm" and status(tab, "C") == "1 near position"
  expect offers(tab) == ["1 0 across, 10 down Edge fits B 10.5 × 15 cm Near, differs by 0.5 cm"]

  tab.click(offer(1))
  expect tags(tab) == ["A", "B", "C ?"] and sizes(tab) == ["10.5 × 10 cm", "10.5 × 15 cm"]
  expect advice(tab) == "Its stripes differ from those of A, B. Its one position is near."
  tab.click(card("B"))
  expect status(tab, "B") == "Firm" and positions(tab) == ["0 across, 5 down"]
  expect advice(tab)
    == "Its torn edge fits, and its one position is near only because a guess differs from it."
}

test "errors can't add up" {
  tab = open_with([
    a,
    near_b,
    swatch_c(red_gold_indigo(gold: 2.0, indigo: 1.5), edges: Edges { left: true }),
  ])
  for name in ["B", "C"] {
    tab.click(card(name))
    expect status(tab, name) == "1 near position" and positions(tab) == ["0 across, 5 down"]
  }

  place(tab, "B", 1)
  expect status(tab, "C") == "No match"
}

test "each round of a repeat may be near, and the repeat is still read once one is taken" {
  tab = open_with([
    swatch_a(red_gold_indigo(gold: 1.0) + red_gold_indigo(gold: 1.0)),
    swatch_b(red_gold_indigo(indigo: 1.5)),
  ])
  expect status(tab, "B") == "2 near positions"
  expect positions(tab) == ["0 across, 5 down", "5 across, 5 down"]
  expect tab.texts(css(".offers .difference")) == List.filled(2, "Near, differs by 0.5 cm")
  expect advice(tab) == "It has 2 near positions. Choose one to try it as a guess."

  tab.click(offer(1))
  expect tab.texts(css("#table .repeat")) == ["The stripes repeat every 5 cm"]
}

fn correct_b(tab: BrowserTab, gold: Str, indigo: Str) {
  tab.click(card("B"))
  tab.click("Edit")
  tab.type("Width of stripe 2", gold)
  tab.type("Width of stripe 3", indigo)
  tab.click("Save fragment")
}

test "a piece that's corrected by 5 mm stays as a guess, and by 1 cm is lifted" {
  tab = open_study(joined(a, exact_b, 0.0))
  correct_b(tab, "1", "2.5")
  expect status(tab, "B") == "Guess" and drawn_at(tab, "B") == "translate(0 10)"
  tab.click("Undo")
  expect status(tab, "B") == "Firm"

  correct_b(tab, "0.5", "3")
  expect tags(tab) == ["A"] and status(tab, "B") == "1 near position"
  expect offers(tab) == ["1 0.5 across, 5 down Edge fits A 10.5 × 10 cm Near, differs by 1.5 cm"]
}

test "a placed piece keeps its position, though a near one beside it differs by less" {
  tab = open_study(joined(a, near_b, 0.5))
  tab.click(card("B"))
  expect offers(tab) == ["1 0.5 across, 5 down Edge fits A 10.5 × 10 cm Near, differs by 1 cm"]
  tab.click("Lift off")
  expect positions(tab) == ["0 across, 5 down"]
}

test "a piece that lies 5 mm from an exact position is offered both" {
  tab = open_study(joined(a, exact_b, 0.5))
  tab.click(card("B"))
  expect positions(tab) == ["0 across, 5 down", "0.5 across, 5 down"]
}

test "the search uses near positions" {
  tab = open_study(Study { title: "Swatches", fragments: [a, near_b] })
  tab.click("Search for the smallest cloth")
  wait(1s)
  expect tags(tab) == ["A", "B ?"] and sizes(tab) == ["10.5 × 5 cm", "10.5 × 10 cm"]
}

// The left and right sides of each mark, in cells from the cloth's left.
fn marks(tab: BrowserTab, target: Str) -> List<(F64, F64)> {
  cloth = tab.bounding_box(css(".smallest-cloth"))
  cell = cloth.width / (tab.attribute(css(".smallest-cloth"), "width")?.to_float() else 1.0)
  tab.bounding_boxes(css(target)).map(box => {
    (((box.x - cloth.x) / cell).round(), ((box.x + box.width - cloth.x) / cell).round())
  })
}

test "the threads that differ are marked on the table, the diagram and the saved drawing" {
  set_time_limit(120s)
  tab = open_with([a, near_b])
  expect tab.count(css(".differing, .pointer, .differ")) == 0
  tab.click(offer(1))
  if each(false, true) { tab.reload() }
  expect marks(tab, "#table .differing path:last-child") == [(6.0, 7.0), (6.0, 7.0)]
  expect tab.attribute(css("#table .pointer"), "d")?.starts_with("M6 0h1") == true
  expect tab.texts(css(".legend .differ")) == ["Threads differ"]

  // Each piece has its own color there, and the lost cloth has that of the earlier.
  expect tab.count(css("[data-name=A] .dye[fill='#d9a43b'][d*='M6 0h1']")) == 1
  expect tab.count(css("[data-name=B] .dye[fill='#2f4a78'][d*='M6 0h1']")) == 1
  expect tab.count(css("#table rect[x='6'][width='1'][fill='#d9a43b']")) == 1

  tab.click("Mounting diagram")
  expect marks(tab, "#plan .differing path:last-child") == [(6.0, 7.0), (6.0, 7.0)]
  expect tab.texts(css("#plan .differ")) == ["Pieces differ in the boxed threads."]
  expect schedule(tab) == [
    "A Reference 0 0 10.5 × 5 cm – B 0.5 cm from B",
    "B Guess 0 5 5.5 × 5 cm – A 0.5 cm from A Its stripes differ from those of A. Its one position is near.",
  ]

  tab.click("Save as SVG")
  drawing = tab.downloads()[0].body.utf8_lossy()
  expect drawing.contains(`class="differing"`) and drawing.contains(`d="M6 0h1l`)
}

test "a thread counts once in the schedule, which names every piece that it differs from" {
  var study = with_c_waiting()
  study.place(3, Pose { y: 20 })
  tab = open_study(study)
  expect schedule(tab, cell: ":nth-last-child(2)")
    == ["0.5 cm from C", "0.5 cm from C", "0.5 cm from A, B"]
  expect tab.count(css("#plan .differing")) == 3 and tab.count(css("#plan .pointer")) == 1
  expect tab.count(css("#plan .stitches")) == 1
}

test "on a phone, the key clears the repeat and the tray's words don't run together" {
  uneven = red_gold_indigo(indigo: 1.5)
  a_twice = swatch_a(red_gold_indigo(gold: 1.0) + red_gold_indigo(gold: 1.0))
  var study = joined(a_twice, swatch_b(uneven), 0.0)
  for id in u32(3)..=4 {
    study.record(Fragment { ..swatch_b(uneven), id, name: "C{id}" })
  }

  tab = open_study(study)
  tab.resize(390, 800)
  caption = tab.bounding_box(css("#table .repeat"))
  expect caption.y + caption.height <= tab.bounding_box(css(".legend")).y
  expect status(tab, "C3") == "2 near positions"
  [first, second] = tab.bounding_boxes(css(".tray .waiting"))[..] else panic("two are waiting")
  expect first.x + first.width <= second.x
}
