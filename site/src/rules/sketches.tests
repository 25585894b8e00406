// Lets a test draw a shape as text.
import ./piece { Cloth, Piece, Pose }
import ./shape { Column, Edges, Run, Shape }
import ./stripes { Dye }

pub table dye_of(letter: u8) -> Dye {
  'R'  => :red
  'G'  => :gold
  'I'  => :indigo
  'C'  => :cream
  else => :brown
}

// Each letter is a cell of that color, and a dot is a cell with no cloth.
pub fn sketch(rows: [Str], edges: Edges = Edges {}) -> Shape {
  columns = List.filled_by(rows[0].size, x => column_of(rows.map(row => row[x])))
  Shape { columns, length: rows.size, edges, is_traced: true }
}

fn column_of(letters: [u8]) -> Column {
  var column = Column { dye: :brown, runs: [] }
  for y, letter in letters {
    if letter == '.' { continue }
    column.dye = dye_of(letter)
    if y > 0 and letters[y - 1] != '.' {
      column.runs[column.runs.size - 1].bottom += 1
    } else {
      column.runs.push(Run { top: y, bottom: y + 1 })
    }
  }

  column
}

pub fn laid(rows: [Str], x: Int, y: Int, edges: Edges = Edges {}, id: u32 = 0) -> Piece {
  Cloth(id, sketch(rows, edges: edges)).at(Pose { x, y })
}
