// The pattern of the whole cloth, as far as the placed pieces show it.
import ./extent { extent_of }
import ./piece { Piece }
import ./stripes { Dye }

// A pattern counts as repeating once a whole stripe, with both its neighbors, has come round again.
const least_recurring_changes = 2

// The color of each column from `left`, or none where no piece has that column.
pub data Weave { left: Int = 0, dyes: List<Dye?> = [] }

pub fn weave_of(pieces: [Piece]) -> Weave {
  extent = extent_of(pieces) else return Weave {}
  var dyes: List<Dye?> = List.filled(extent.width(), none)
  for piece in pieces {
    for i, column in piece.shape.columns { dyes[piece.left() + i - extent.left] = column.dye }
  }

  Weave { left: extent.left, dyes }
}

// One round of the pattern, which starts at the column `origin`.
pub data Repeat { origin: Int, dyes: List<Dye> } where dyes.size > 0

pub fn Repeat.period(self) -> Int { @dyes.size }

pub fn Repeat.dye_at(self, x: Int) -> Dye { @dyes[(x - @origin).floor_mod(@period())] }

pub spec fn follows(piece: Piece, repeat: Repeat) -> Bool {
  every i in 0..piece.shape.columns.size {
    piece.shape.columns[i].dye
      == repeat.dyes[(piece.left() + i - repeat.origin).floor_mod(repeat.dyes.size)]
  }
}

pub fn Repeat.is_followed_by(self, piece: Piece) -> Bool {
  claim result == follows(piece, self)

  for i, column in piece.shape.columns {
    if column.dye != @dye_at(piece.left() + i) { return false }
  }

  true
}

// The shortest repeat that explains every stripe of the pieces, if they show one.
pub fn find_repeat(pieces: [Piece]) -> Repeat? {
  weave = weave_of(pieces)
  changes = color_changes(weave.dyes)
  for period in 2..weave.dyes.size {
    if changes.count(x => changes.has(x + period)) < least_recurring_changes { continue }
    return Repeat { origin: weave.left, dyes: folded(weave.dyes, period) else continue }
  }

  none
}

fn color_changes(dyes: [Dye?]) -> Set<Int> {
  var changes = Set<Int>()
  for x in 1..dyes.size {
    if dyes[x - 1] is some(before) and dyes[x] is some(after) and before != after { changes.add(x) }
  }

  changes
}

// Lays each round of `period` columns on the first. Returns none if they clash or leave a gap.
fn folded(dyes: [Dye?], period: Size) -> List<Dye>? {
  var round: List<Dye?> = List.filled(period, none)
  for x, known in dyes {
    dye = known else continue
    if round[x % period] is some(earlier) and earlier != dye { return none }
    round[x % period] = dye
  }

  if round.has(none) { none } else { round.filter_map(dye => dye) }
}
