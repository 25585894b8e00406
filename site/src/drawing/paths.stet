// SVG paths, in cells. They follow the very cells that the rules check, so a picture can't show a
// fit that the rules didn't see.
import ../rules/extent { Extent }
import ../rules/piece { Piece }
import ../rules/seams { seam_columns, seam_gap }
import ../rules/shape { Column, Shape }
import ../rules/stripes { Dye }

type Corner = (Int, Int)

// The cells of each color.
pub fn dye_paths(shape: Shape) -> Map<Dye, Text> {
  var paths = Map<Dye, Text>()
  for x, column in shape.columns {
    for run in column.runs {
      paths.get_or_insert(column.dye, "").add("M{x} {run.top}h1V{run.bottom}h-1z")
    }
  }

  paths
}

// The outline is drawn in whole loops, so that a dashed line runs evenly round it.
pub fn outline_path(shape: Shape) -> Text {
  var steps = boundary_steps(shape), path = ""
  for start in steps.keys() {
    if steps[start].is_empty() { continue }
    path.add("M{start.0} {start.1}")
    var at = start
    while steps[at].pop() is some(next) {
      path.add(if next.0 == at.0 { "V{next.1}" } else { "H{next.0}" })
      at = next
    }

    path.add("z")
  }

  path
}

// For each corner on the boundary, the corners that come next when going clockwise.
fn boundary_steps(shape: Shape) -> Map<Corner, List<Corner>> {
  var steps = Map<Corner, List<Corner>>()
  for x, column in shape.columns {
    for run in column.runs {
      steps.get_or_insert((x, run.top), []).push((x + 1, run.top))
      steps.get_or_insert((x + 1, run.bottom), []).push((x, run.bottom))
      for y in run.top..run.bottom {
        if not has_cloth(shape, x + 1, y) {
          steps.get_or_insert((x + 1, y), []).push((x + 1, y + 1))
        }

        if not has_cloth(shape, x - 1, y) { steps.get_or_insert((x, y + 1), []).push((x, y)) }
      }
    }
  }

  steps
}

fn has_cloth(shape: Shape, x: Int, y: Int) -> Bool {
  0 <= x < shape.width() and shape.columns[x].runs.any(run => run.top <= y < run.bottom)
}

// A line along each finished edge, wherever the piece comes within a cell of it.
pub fn finished_edge_path(shape: Shape) -> Text {
  (width, length, edges) = (shape.width(), shape.length, shape.edges)
  var path = ""
  for x in 0..width {
    if edges.top and (has_cloth(shape, x, 0) or has_cloth(shape, x, 1)) { path.add("M{x} 0h1") }
    if edges.bottom and (has_cloth(shape, x, length - 1) or has_cloth(shape, x, length - 2)) {
      path.add("M{x} {length}h1")
    }
  }

  for y in 0..length {
    if edges.left and (has_cloth(shape, 0, y) or has_cloth(shape, 1, y)) { path.add("M0 {y}v1") }
    if edges.right and (has_cloth(shape, width - 1, y) or has_cloth(shape, width - 2, y)) {
      path.add("M{width} {y}v1")
    }
  }

  path
}

// A stitch across every other column of a seam.
pub fn stitch_path(a: Piece, b: Piece, length: F64) -> Text {
  seam = seam_columns(a, b)

  // A ticked seam may be a single thread, and it's stitched whichever column that is.
  has_even_column = seam.any(x => x % 2 == 0)
  var path = ""
  for x in seam {
    if has_even_column and x % 2 != 0 { continue }
    for y in tears_above(a, b, x) + tears_above(b, a, x) {
      path.add("M{F64(x) + 0.5} {F64(y) - length / 2.0}v{length}")
    }
  }

  path
}

// The rows of column `x` at which `upper` ends and `lower` takes over, or has already.
fn tears_above(upper: Piece, lower: Piece, x: Int) -> List<Int> {
  ends = upper.column(x).runs.map(run => upper.top() + run.bottom)
  ends.filter(end => {
    lower.column(x).runs.any(run => run.top - seam_gap <= end - lower.top() < run.bottom)
  })
}

// An outline round the piece's own cells in some of the table's columns.
pub fn thread_path(piece: Piece, threads: [Int]) -> Text {
  columns = List.filled_by(piece.shape.width(), i => {
    column = piece.shape.columns[i]
    if threads.has(piece.left() + i) { column } else { Column { dye: column.dye, runs: [] } }
  })

  outline_path(Shape { ..piece.shape.value, columns })
}

// An arrowhead at each end of the cloth, whose tip is as wide as the thread in column `x`.
pub fn pointer_path(x: Int, cloth: Extent, size: F64) -> Text {
  flare = size / 2.0
  [(cloth.top, -size), (cloth.bottom, size)]
    .map(((y, back)) => "M{x} {y}h1l{flare} {back}h{-1.0 - size}z")
    .join("")
}

// The center of the piece's area, which may not be on the piece.
pub fn center_of(piece: Piece) -> (F64, F64) {
  var across = 0, down = 0
  for x, column in piece.shape.columns {
    for run in column.runs {
      across += (2 * x + 1) * (run.bottom - run.top)
      down += (run.top + run.bottom) * (run.bottom - run.top)
    }
  }

  weight = F64(2 * piece.shape.area())
  (F64(piece.left()) + F64(across) / weight, F64(piece.top()) + F64(down) / weight)
}
