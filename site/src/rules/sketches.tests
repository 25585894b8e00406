// Lets a test draw a shape as text.
import ./piece { Cutout, Piece, Pose }
import ./shape { Column, Edges, Run, Shape }
import ./stripes { Dye }

pub table dye_of(letter: u8) -> Dye {
  'R' or 'r' => :red
  'G' or 'g' => :gold
  'I' or 'i' => :indigo
  'C' or 'c' => :cream
  else       => :brown
}

// Each letter is a cell of that color, which is fray if the letter is small. A dot has no cloth.
pub fn sketch(rows: [Str], edges: Edges = Edges {}) -> Shape {
  columns = List.filled_by(rows[0].size, x => column_of(rows.map(row => row[x])))
  Shape { columns, length: rows.size, edges, is_traced: true }
}

fn column_of(letters: [u8]) -> Column {
  var column = Column { dye: :brown, runs: [] }
  for y, letter in letters {
    if letter == '.' { continue }
    column.dye = dye_of(letter)
    add_row(edit column.runs, y)
    if letter is 'a'..='z' { add_row(edit column.fray, y) }
  }

  column
}

fn add_row(edit runs: List<Run>, y: Int) {
  if runs.last()?.bottom == y {
    runs[runs.size - 1].bottom += 1
  } else {
    runs.push(Run { top: y, bottom: y + 1 })
  }
}

pub fn laid(rows: [Str], x: Int, y: Int, edges: Edges = Edges {}, id: u32 = 0) -> Piece {
  Cutout(id, sketch(rows, edges: edges)).at(Pose { x, y })
}
