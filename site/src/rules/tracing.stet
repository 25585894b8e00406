// An outline as it was traced, and how it's turned and snapped to the table's grid.
import json { Json }
import ./shape { Run, without_rows }
import ./stripes { cell_mm }

pub const largest_sheet_mm = 2000

// An outline that's moved by whole millimeters is at most this far from one that's moved by cells.
const fray_mm = 2

pub type Millimeters = Int where 0 <= it <= largest_sheet_mm
pub data Point { x: Millimeters, y: Millimeters }

// The way that the warp runs, clockwise from straight up the sheet.
pub type Degrees = Int where -180 <= it <= 180, "Give an angle from -180 to 180."

pub data Tracing { outline: List<Point> = [], warp: Degrees = 0 }
pub Tracing is Json

// The cells inside an outline once its warp is upright. `left` and `top` say where the first column
// and row were before the cells were moved to the origin.
pub data Cells { left: Int = 0, top: Int = 0, length: Size = 0, columns: List<List<Run>> = [] }

// A cell is cloth if its center is inside the outline.
pub fn Tracing.cells(self) -> Cells {
  // There's no empty margin on any side.
  claim if result.columns.size > 0 {
    result.columns[0].size > 0
      and result.columns[result.columns.size - 1].size > 0
      and result.columns.any(runs => runs.any(run => run.top == 0))
      and result.columns.any(runs => runs.any(run => run.bottom == result.length))
  }

  corners = @outline.map(point => upright(point, @warp))
  first = first_cell_past(corners.map(corner => corner.0).min() else return Cells {})
  end = first_cell_past(corners.map(corner => corner.0).max() else return Cells {})
  sides = with_next(corners)
  spans = List.filled_by(end - first, i => spans_inside(sides, F64(first + i) + 0.5))

  start = spans.find_where(column => not column.is_empty()) else return Cells {}
  last = spans.find_last_where(column => not column.is_empty()) else start
  (top, bottom) = outermost_rows(spans[start..=last])
  columns = spans[start..=last].map(column => {
    column.map(((from, to)) => Run { top: from - top, bottom: to - top })
  })

  Cells { left: first + start, top, length: bottom - top, columns }
}

// For each column of the tracing's `cells`, those that it would lose if it were moved by up to 2 mm
// each way. A sliver that would be all fray has none, so that it can't lie on top of a piece.
pub fn Tracing.fray(self, cells: Cells) -> List<List<Run>> {
  sides = with_next(@outline.map(point => upright(point, @warp)))
  fray = List.filled_by(cells.columns.size, i => {
    left = F64(cells.left + i)
    near = sides.filter(((from, to)) => min(from.0, to.0) < left + 1.0 and left < max(from.0, to.0))
    var core = copy cells.columns[i]
    for mm in -fray_mm..=fray_mm {
      x = left + 0.5 + F64(mm) / F64(cell_mm)
      inside = spans_inside(near, x, inset: F64(fray_mm) / F64(cell_mm))
      core = core.flat_map(run => {
        inside.filter_map(((from, to)) => run.between(from - cells.top, to - cells.top))
      })
    }

    without_rows(cells.columns[i], core)
  })

  if fray == cells.columns { List.filled(fray.size, List<Run>()) } else { fray }
}

fn outermost_rows(spans: [List<(Int, Int)>]) -> (Int, Int) {
  claim any column in spans {
    any span in column { span.0 == result.0 }
  }

  claim any column in spans {
    any span in column { span.1 == result.1 }
  }

  var (top, bottom) = spans[0][0]
  for column in spans {
    for (from, to) in column { (top, bottom) = (min(top, from), max(bottom, to)) }
  }

  (top, bottom)
}

// Where a point lies, in cells, when the sheet is turned until the warp points up.
fn upright(point: Point, warp: Degrees) -> (F64, F64) {
  angle = F64(warp).to_radians()
  (x, y) = (F64(point.x) / F64(cell_mm), F64(point.y) / F64(cell_mm))
  (x * angle.cos() + y * angle.sin(), y * angle.cos() - x * angle.sin())
}

// The first cell whose center is past this position. The nudge settles a center that's exactly on
// a tear the same way for the fragments on both sides, whatever the rounding.
fn first_cell_past(position: F64) -> Int {
  (position + 0.500001).floor().to_int() else panic("a traced point is on the sheet")
}

type Side = ((F64, F64), (F64, F64))

// The ranges of rows that are at least `inset` cells inside the outline, along the line at `x`.
fn spans_inside(sides: [Side], x: F64, inset: F64 = 0.0) -> List<(Int, Int)> {
  var crossings = List<F64>()
  for ((x1, y1), (x2, y2)) in sides {
    if (x1 < x) != (x2 < x) { crossings.push(y1 + (y2 - y1) * (x - x1) / (x2 - x1)) }
  }

  crossings.sort()
  spans = List.filled_by(crossings.size / 2, i => {
    (first_cell_past(crossings[2 * i] + inset), first_cell_past(crossings[2 * i + 1] - inset))
  })

  spans.filter(((from, to)) => from < to)
}

// Whether it keeps the warp and some corner of an earlier tracing, and so isn't a fresh start.
pub fn Tracing.corrects(self, earlier: Tracing) -> Bool {
  (@warp - earlier.warp) % 360 == 0 and @outline.any(corner => earlier.outline.has(corner))
}

// Whether the outline is just four corners at right angles, however it lies on the sheet. A point
// that's given twice, or that's partway along a straight side, makes no corner.
pub fn Tracing.is_rectangle(self) -> Bool {
  steps = with_next(@outline).map(((from, to)) => (Int(to.x) - from.x, Int(to.y) - from.y))
  turns = with_next(steps.filter(step => step != (0, 0)))
  corners = turns.filter((((x1, y1), (x2, y2))) => x1 * y2 != y1 * x2)
  corners.size == 4 and corners.all((((x1, y1), (x2, y2))) => x1 * x2 + y1 * y2 == 0)
}

fn with_next<T: Copy>(ring: [T]) -> List<(T, T)> {
  List.filled_by(ring.size, i => (ring[i], ring[(i + 1) % ring.size]))
}

// The outline of a rectangle whose top left corner is `margin` from the sheet's.
pub fn rectangle(width: Int, length: Int, margin: Int = 0) -> List<Point> {
  corners = [(0, 0), (width, 0), (width, length), (0, length)]
  corners.map(((x, y)) => Point { x: margin + x, y: margin + y })
}
