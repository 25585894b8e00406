// Makes the record of a part that was torn from an invented cloth, for the sample and the tests.
import ./fragment { Fragment }
import ./piece { Pose }
import ./shape { Edges }
import ./stripes { Dye, cell_mm, from_columns }
import ./tracing { Cells, Point, Tracing }

const margin_mm = 40

// In millimeters, from the cloth's top left corner.
pub type Corner = (Int, Int)

// Nobody knew which way was up when the fragments were traced.
pub type Lie = upright | sideways | upside_down

pub data Remnant {
  outline: List<Corner>,
  round: List<Dye>,  // The color of each of the cloth's columns, as far as they repeat.
  edges: Edges,      // As they're to be recorded.
  lie: Lie = :upright,
  moved: (Int, Int) = (0, 0),  // How many millimeters it's drawn across and down from the grid.
}

pub fn Remnant.fragment(self, id: u32, name: Str) -> Fragment {
  cells = @cells()
  var columns = List.filled_by(cells.columns.size, i => @round[(cells.left + i) % @round.size])
  if @lie == :upside_down { columns.reverse() }

  tracing = Tracing { outline: @on_sheet(@lie), warp: if @lie == :sideways { 90 } else { 0 } }
  Fragment { id, name, tracing, stripes: from_columns(columns), edges: @edges }
}

// Where it was before the cloth was torn.
pub fn Remnant.pose(self) -> Pose {
  cells = @cells()
  Pose { x: cells.left, y: cells.top, is_turned: @lie == :upside_down }
}

// Its cells, counted from the cloth's corner and not its sheet's.
fn Remnant.cells(self) -> Cells {
  cells = Tracing { outline: @on_sheet(:upright) }.cells()
  (across, down) = sheet_origin(@drawn(:upright))
  Cells {
    ..cells,
    left: across + cells.left - nearest_cells(@moved.0),
    top: down + cells.top - nearest_cells(@moved.1),
  }
}

// A cell stands for the cloth at its center. Once an outline is moved by over half a cell, that's
// the cloth of the cell before, so a move counts as the nearest whole number of cells.
fn nearest_cells(mm: Int) -> Int { (mm + cell_mm / 2).floor_div(cell_mm) }

fn Remnant.drawn(self, lie: Lie) -> List<Corner> {
  @outline.map(((x, y)) => (x + @moved.0, y + @moved.1)).map(((x, y)) => match lie {
    :upright => (x, y)
    :sideways => (-y, x)
    :upside_down => (-x, -y)
  })
}

fn Remnant.on_sheet(self, lie: Lie) -> List<Point> {
  corners = @drawn(lie)
  (across, down) = sheet_origin(corners)
  corners.map(((x, y)) => Point { x: x - across * cell_mm, y: y - down * cell_mm })
}

// The cell at the top left corner of an outline's sheet. Moving by whole cells keeps both sides of
// a tear snapped to the grid in the same way.
fn sheet_origin(corners: [Corner]) -> (Int, Int) {
  left = corners.map(corner => corner.0).min() else panic("an outline has corners")
  top = corners.map(corner => corner.1).min() else panic("an outline has corners")
  ((left - margin_mm).floor_div(cell_mm), (top - margin_mm).floor_div(cell_mm))
}
