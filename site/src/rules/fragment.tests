import ./sketches { sketch }
import ./tracing { Point, rectangle }

const red_then_gold: List<Stripe> = [
  Stripe { dye: :red, width: 2 },
  Stripe { dye: :gold, width: 1 },
]

fn traced(corners: [(Int, Int)], warp: Int = 0) -> Fragment {
  outline = corners.map(((x, y)) => Point { x, y })
  Fragment { id: 1, tracing: Tracing { outline, warp }, stripes: red_then_gold }
}

const letter_l: List<(Int, Int)> = [(50, 50), (55, 50), (55, 60), (65, 60), (65, 65), (50, 65)]

test "a tracing is snapped to the grid, wherever it was on the sheet" {
  expect traced(letter_l).shape() == sketch(["R..", "R..", "RRG"])
}

test "a tracing is turned until its warp points up" {
  expect traced(letter_l, warp: 90).shape() == sketch(["..G", "..G", "RRG"])
  expect traced(letter_l, warp: -90).shape() == sketch(["RRG", "R..", "R.."])
  expect traced(letter_l, warp: 180).shape() == sketch(["RRG", "..G", "..G"])
}

test "a notch in the side stays open, so that a neighbor can reach into it" {
  notched = traced([(0, 0), (15, 0), (15, 5), (5, 5), (5, 10), (15, 10), (15, 15), (0, 15)])
  expect notched.shape() == sketch(["RRG", "R..", "RRG"])
}

test "a cell is fray if its center is within 2 mm of the outline" {
  expect traced(rectangle_at(0, 1)).shape()?.columns == sketch(["rrg", "RRG", "RRG"]).columns
  expect traced(rectangle_at(0, 4)).shape()?.columns == sketch(["RRG", "RRG", "rrg"]).columns
  expect traced(rectangle_at(2, 3)).shape()?.columns == sketch(["rRG", "rRG", "rrg"]).columns
  expect traced(rectangle_at(2, 3), warp: 180).shape()?.columns
    == sketch(["rrg", "RRg", "RRg"]).columns
}

fn rectangle_at(left: Int, top: Int) -> List<(Int, Int)> {
  rectangle(15, 15).map(point => (left + point.x, top + point.y))
}

test "a sliver that would be all fray has none" {
  expect traced([(0, 1), (15, 1), (15, 4), (0, 4)]).shape()?.columns == sketch(["RRG"]).columns
}

type Line = Int where 0 <= it <= 12

test "an outline along the grid's lines has no fray" (turns: List<(Line, Line)>) {
  var outline = List<Point>()
  for i, (x, y) in turns {
    outline += [
      Point { x: 5 * x, y: 5 * y },
      Point { x: 5 * turns[(i + 1) % turns.size].0, y: 5 * y },
    ]
  }

  tracing = Tracing { outline, warp: each(0, 90, 180, -90) }
  expect tracing.fray(tracing.cells()).all(runs => runs.is_empty())
}

test "stripes that don't fill the tracing exactly give no shape" {
  outline = rectangle(each(0, 10, 20), 10)
  expect Fragment { id: 1, tracing: Tracing { outline }, stripes: red_then_gold }.shape() is none
  expect Fragment { id: 1 }.shape() is none
}

test "any scribble gives cells that reach all four sides of their box, or none" (tracing: Tracing) {
  cells = tracing.cells()
  if cells.columns.is_empty() { return }
  runs = cells.columns.flat_map(column => column)
  expect runs.map(run => run.top).min() == 0 and runs.map(run => run.bottom).max() == cells.length
  expect not cells.columns[0].is_empty() and not cells.columns[cells.columns.size - 1].is_empty()
}

fn is_traced(corners: [(Int, Int)]) -> Bool { not traced(corners).tracing.is_rectangle() }

type Step = Int where 0 <= it <= 20
type Times = Int where 1 <= it <= 20

test "four corners at right angles aren't traced, at any slant and either way round" (
  across: Times,
  down: Step,
  long: Times,
  wide: Times,
) {
  var corners: List<(Int, Int)> = [(0, 0), (long, 0), (long, wide), (0, wide)].map(
    ((u, v)) => (500 + u * across - v * down, u * down + v * across)
  )
  if each(false, true) { corners.reverse() }
  expect not is_traced(corners)
}

test "a point that makes no corner doesn't make a rectangle traced, but any that does will" {
  expect not is_traced([(0, 0), (15, 0), (15, 10), (0, 10), (0, 0)])
  expect not is_traced([(5, 0), (15, 0), (15, 10), (0, 10), (0, 0)])
  expect is_traced([(5, 1), (15, 0), (15, 10), (0, 10), (0, 0)])
  expect is_traced([(1, 0), (15, 0), (15, 10), (0, 10)])
  expect is_traced([(0, 0), (15, 0), (20, 10), (5, 10)])
  expect is_traced(letter_l)
}
