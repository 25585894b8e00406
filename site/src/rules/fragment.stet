// What a conservator records about one fragment.
import json { Json }
import ./shape { Column, Edges, Shape }
import ./stripes { Stripe, column_dyes }
import ./tracing { Tracing }

// The stripes are listed from left to right with the warp pointing up, and the edges are named from
// the same point of view.
pub data Fragment {
  key id: u32,
  name: Text = "",
  tracing: Tracing = Tracing {},
  stripes: List<Stripe> = [],
  edges: Edges = Edges {},
}

pub Fragment is Json

// Returns none unless the stripes fill the tracing exactly, since every thread needs a color.
pub fn Fragment.shape(self) -> Shape? {
  // The shape has the recorded colors, in the recorded order and widths, and the recorded edges.
  claim if result is some(shape) {
    shape.columns.map(column => column.dye) == column_dyes(@stripes) and shape.edges == @edges
  }

  // It has the traced cells, and its box is no larger than they need.
  claim if result is some(shape) {
    shape.columns.map(column => column.runs) == @tracing.cells().columns and shape.fills_its_box()
  }

  claim if result is some(shape) { shape.is_traced != @tracing.is_rectangle() }

  cells = @tracing.cells()
  dyes = column_dyes(@stripes)
  if dyes.is_empty() or dyes.size != cells.columns.size { return none }

  fray = @tracing.fray(cells)
  columns = List.filled_by(dyes.size, i => {
    Column { dye: dyes[i], runs: cells.columns[i], fray: fray[i] }
  })

  Shape { columns, length: cells.length, edges: @edges, is_traced: not @tracing.is_rectangle() }
}
