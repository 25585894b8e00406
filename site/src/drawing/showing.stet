// What's drawn of a piece. Its fray gives way to any other piece, so no cell is drawn twice.
import ../rules/piece { Piece, covers, needs_room_at, share_only_fray }
import ../rules/shape { Column, Shape, takes_in, without_rows }

pub fn shown(piece: Piece, pieces: [Piece]) -> Shape {
  claim result.columns.map(column => column.dye) == piece.shape.columns.map(column => column.dye)
  claim every x: Int {
    every y: Int {
      result.has_cell(x - piece.left(), y - piece.top()) == shows_at(piece, pieces, x, y)
    }
  }

  others = pieces.filter(other => {
    other.id != piece.id and other.top() < piece.bottom() and piece.top() < other.bottom()
  })

  prove every x: Int {
    every y: Int {
      shows_at(piece, others, x, y) == shows_at(piece, pieces, x, y)
    }
  }

  columns = List.filled_by(piece.shape.width(), i => shown_column(piece, others, piece.left() + i))
  Shape { ..piece.shape.value, columns }
}

fn shown_column(piece: Piece, others: [Piece], x: Int) -> Column {
  proved require every other in others { other.id != piece.id }
  claim result.dye == piece.column(x).dye
  claim every row: Int {
    takes_in(result.runs, row) == shows_at(piece, others, x, piece.top() + row)
  }

  var column = copy piece.column(x)
  for other in others {
    if column.fray.is_empty() or not other.left() <= x < other.right() { continue }
    free = without_rows(column.fray, other.column(x).runs, drop: other.top() - piece.top())
    column.runs = without_rows(column.runs, without_rows(column.fray, free))
  }

  column
}

spec fn shows_at(piece: Piece, pieces: [Piece], x: Int, y: Int) -> Bool {
  needs_room_at(piece, x, y)
    or (covers(piece, x, y)
      and every other in pieces { other.id == piece.id or not covers(other, x, y) })
}

pub proof fn no_cell_is_drawn_twice(a: Piece, b: Piece, pieces: [Piece], x: Int, y: Int) {
  require pieces.has(a) and pieces.has(b) and a.id != b.id and share_only_fray(a, b)
  claim not (shows_at(a, pieces, x, y) and shows_at(b, pieces, x, y))
}
