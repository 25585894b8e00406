// The pattern of the whole cloth, as far as the placed pieces show it.
import ./extent { extent_of, finished_sides }
import ./piece { Piece }
import ./rounds { Reading, Span, best_reading, has_two_pairs, is_no_worse, is_paired, is_round_of }
import ./stripes { Dye }

part proofs/weave

// The color of each column from `left`, or none where no piece has that column.
pub data Weave { left: Int = 0, dyes: List<Dye?> = [] }

spec fn Weave.dye_at(self, x: Int) -> Dye? {
  if @left <= x < @left + @dyes.size { @dyes[x - @left] } else { none }
}

spec fn thread(piece: Piece, x: Int) -> Dye? {
  if piece.left() <= x < piece.right() { piece.shape.columns[x - piece.left()].dye } else { none }
}

// The color of the table's column `x`. Where pieces differ, it's that of the earliest laid.
spec fn seen_dye(pieces: [Piece], x: Int) -> Dye? {
  claim if result is none {
    every piece in pieces { thread(piece, x) is none }
  } else {
    any piece in pieces { thread(piece, x) == result }
  }

  if pieces.size == 0 { return none }
  earlier = seen_dye(pieces[..pieces.size - 1], x)
  if earlier is none { thread(pieces[pieces.size - 1], x) } else { earlier }
}

pub fn weave_of(pieces: [Piece]) -> Weave {
  claim every x: Int { result.dye_at(x) == seen_dye(pieces, x) }
  claim result.left == (extent_of(pieces)?.left else 0)
  claim result.left + result.dyes.size == (extent_of(pieces)?.right else 0)

  extent = extent_of(pieces) else return Weave {}
  var dyes: List<Dye?> = List.filled(extent.width(), none)
  for piece in pieces {
    for i, column in piece.shape.columns {
      at = piece.left() + i - extent.left
      if dyes[at] is none { dyes[at] = column.dye }
    }
  }

  Weave { left: extent.left, dyes }
}

// The cloth between the borders, from the column `left` up to but not including `right`. It has no
// limit on a side that has no border.
pub data Field { left: Int? = none, right: Int? = none }

pub fn Field.has(self, x: Int) -> Bool {
  (@left else x) <= x and not (@right is some(end) and end <= x)
}

// One round of the pattern, which starts at the column `origin`, and the field that it runs
// through.
pub data Repeat { origin: Int, dyes: List<Dye>, field: Field = Field {} } where dyes.size > 0

pub fn Repeat.period(self) -> Int { @dyes.size }

pub fn Repeat.dye_at(self, x: Int) -> Dye { @dyes[(x - @origin).floor_mod(@period())] }

// It's for when a border may be a guess's, and so mustn't rule a position out.
pub fn without_borders(repeat: Repeat?) -> Repeat? {
  claim result?.origin == repeat?.origin and result?.dyes == repeat?.dyes
  claim if result is some(it) { it.field == Field {} }

  repeat.map(it => Repeat { ..it, field: Field {} })
}

spec fn is_in_field(x: Int, field: Field) -> Bool {
  (if field.left is some(first) { first <= x }) and (if field.right is some(end) { x < end })
}

spec fn has_round_color(piece: Piece, i: Int, repeat: Repeat) -> Bool {
  piece.shape.columns[i].dye
    == repeat.dyes[(piece.left() + i - repeat.origin).floor_mod(repeat.dyes.size)]
}

// The repeat says nothing of a border, so no part of the piece is within one.
pub spec fn follows(piece: Piece, repeat: Repeat) -> Bool {
  every i in 0..piece.shape.columns.size {
    is_in_field(piece.left() + i, repeat.field) and has_round_color(piece, i, repeat)
  }
}

pub fn Repeat.is_followed_by(self, piece: Piece) -> Bool {
  claim result == follows(piece, self)

  for i, column in piece.shape.columns {
    x = piece.left() + i
    if not @field.has(x) or column.dye != @dye_at(x) { return false }
  }

  true
}

spec fn field_dye(repeat: Repeat, pieces: [Piece], x: Int) -> Dye? {
  if is_in_field(x, repeat.field) { seen_dye(pieces, x) } else { none }
}

spec fn changes_color(repeat: Repeat, pieces: [Piece], x: Int) -> Bool {
  field_dye(repeat, pieces, x - 1) is some(before)
    and field_dye(repeat, pieces, x) is some(after)
    and before != after
}

spec fn recurs(repeat: Repeat, pieces: [Piece], x: Int) -> Bool {
  changes_color(repeat, pieces, x) and changes_color(repeat, pieces, x + repeat.dyes.size)
}

spec fn recurs_twice(repeat: Repeat, pieces: [Piece]) -> Bool {
  any first: Int {
    any second: Int {
      first < second and recurs(repeat, pieces, first) and recurs(repeat, pieces, second)
    }
  }
}

spec fn is_all_seen(repeat: Repeat, pieces: [Piece]) -> Bool {
  every i in 0..repeat.dyes.size {
    any x: Int {
      field_dye(repeat, pieces, x) is not none
        and (x - repeat.origin).floor_mod(repeat.dyes.size) == i
    }
  }
}

// No thread breaks the pattern within the field, as it was first laid, and none of it is made up.
spec fn explains(repeat: Repeat, pieces: [Piece]) -> Bool {
  opaque

  is_all_seen(repeat, pieces) and every piece in pieces {
    every x in piece.left()..piece.right() {
      if is_in_field(x, repeat.field) {
        seen_dye(pieces, x) == repeat.dyes[(x - repeat.origin).floor_mod(repeat.dyes.size)]
      }
    }
  }
}

// Stripes that reach no selvedge are never a border.
spec fn has_borders_at_selvedges(field: Field, pieces: [Piece]) -> Bool {
  extent = extent_of(pieces) else return false
  (first, end) = (field.left else extent.left, field.right else extent.right)
  first <= end
    and (field.left is none or (extent.left < first and any it in pieces { it.shape.edges.left }))
    and (field.right is none or (end < extent.right and any it in pieces { it.shape.edges.right }))
}

// A round can start anywhere, so it's enough to consider those that start at the layout's left.
spec fn is_shown_by(repeat: Repeat, pieces: [Piece]) -> Bool {
  repeat.origin == extent_of(pieces)?.left
    and has_borders_at_selvedges(repeat.field, pieces)
    and explains(repeat, pieces)
    and recurs_twice(repeat, pieces)
}

// How much it leaves out in all, how much of that is on the left, and its period.
spec fn rank(repeat: Repeat, pieces: [Piece]) -> (Int, Int, Int) {
  extent = extent_of(pieces) else return (0, 0, 0)
  left = (repeat.field.left else extent.left) - extent.left
  right = extent.right - (repeat.field.right else extent.right)
  (left + right, left, repeat.dyes.size)
}

// The shortest repeat that explains every stripe of the pieces. If they show none, it's that of the
// widest field between borders.
pub fn find_repeat(pieces: [Piece]) -> Repeat? {
  claim if result is some(found) { is_shown_by(found, pieces) }

  // Missing a repeat would hide the alternatives that it gives.
  claim every repeat: Repeat {
    if is_shown_by(repeat, pieces) {
      result is some(found) and rank(found, pieces) <= rank(repeat, pieces)
    }
  }

  weave = weave_of(pieces)
  best = best_reading(weave.dyes, finished_sides(pieces))
  prove every repeat: Repeat {
    if is_shown_by(repeat, pieces) {
      is_no_worse(best, Reading { span: span_of(repeat.field, weave), round: repeat.dyes })
    }
  } by {
    rounds_explain(repeat, span_of(repeat.field, weave), weave, pieces)
  }

  Reading { span, round } = try best
  field = Field {
    left: if span.first > 0 { weave.left + span.first } else { none },
    right: if span.end < weave.dyes.size { weave.left + span.end } else { none },
  }

  found = Repeat { origin: weave.left, dyes: round, field }
  proof rounds_explain(found, span, weave, pieces)
  proof pairs_recur(found, span, weave, pieces)
  found
}
