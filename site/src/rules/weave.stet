// The pattern of the whole cloth, as far as the placed pieces show it.
import ./extent { extent_of }
import ./layout { are_one_cloth }
import ./piece { Piece }
import ./stripes { Dye }

part proofs/weave

// A pattern counts as repeating once a whole stripe, with both its neighbors, has come round again.
const least_recurring_changes = 2

// The color of each column from `left`, or none where no piece has that column.
pub data Weave { left: Int = 0, dyes: List<Dye?> = [] }

spec fn Weave.dye_at(self, x: Int) -> Dye? {
  if @left <= x < @left + @dyes.size { @dyes[x - @left] } else { none }
}

spec fn thread(piece: Piece, x: Int) -> Dye? {
  if piece.left() <= x < piece.right() { piece.shape.columns[x - piece.left()].dye } else { none }
}

// The color of the table's column `x`. Pieces of one cloth all agree on it, so any of them will do.
spec fn seen_dye(pieces: [Piece], x: Int) -> Dye? {
  claim if result is none {
    every piece in pieces { thread(piece, x) is none }
  } else {
    any piece in pieces { thread(piece, x) == result }
  }

  if pieces.size == 0 { return none }
  last = thread(pieces[pieces.size - 1], x)
  if last is none { seen_dye(pieces[..pieces.size - 1], x) } else { last }
}

pub fn weave_of(pieces: [Piece]) -> Weave {
  claim every x: Int { result.dye_at(x) == seen_dye(pieces, x) }
  claim result.left == (extent_of(pieces)?.left else 0)
  claim result.left + result.dyes.size == (extent_of(pieces)?.right else 0)

  extent = extent_of(pieces) else return Weave {}
  var dyes: List<Dye?> = List.filled(extent.width(), none)
  for piece in pieces {
    for i, column in piece.shape.columns { dyes[piece.left() + i - extent.left] = column.dye }
  }

  Weave { left: extent.left, dyes }
}

// One round of the pattern, which starts at the column `origin`.
pub data Repeat { origin: Int, dyes: List<Dye> } where dyes.size > 0

pub fn Repeat.period(self) -> Int { @dyes.size }

pub fn Repeat.dye_at(self, x: Int) -> Dye { @dyes[(x - @origin).floor_mod(@period())] }

pub spec fn follows(piece: Piece, repeat: Repeat) -> Bool {
  every i in 0..piece.shape.columns.size {
    piece.shape.columns[i].dye
      == repeat.dyes[(piece.left() + i - repeat.origin).floor_mod(repeat.dyes.size)]
  }
}

pub fn Repeat.is_followed_by(self, piece: Piece) -> Bool {
  claim result == follows(piece, self)

  for i, column in piece.shape.columns {
    if column.dye != @dye_at(piece.left() + i) { return false }
  }

  true
}

spec fn changes_color(pieces: [Piece], x: Int) -> Bool {
  seen_dye(pieces, x - 1) is some(before) and seen_dye(pieces, x) is some(after) and before != after
}

spec fn recurs(pieces: [Piece], x: Int, period: Int) -> Bool {
  changes_color(pieces, x) and changes_color(pieces, x + period)
}

spec fn recurs_twice(pieces: [Piece], period: Int) -> Bool {
  any first: Int {
    any second: Int {
      first < second and recurs(pieces, first, period) and recurs(pieces, second, period)
    }
  }
}

spec fn is_all_seen(repeat: Repeat, pieces: [Piece]) -> Bool {
  every i in 0..repeat.dyes.size {
    any x: Int {
      seen_dye(pieces, x) is not none and (x - repeat.origin).floor_mod(repeat.dyes.size) == i
    }
  }
}

// No piece breaks the pattern, and none of it is made up.
spec fn explains(repeat: Repeat, pieces: [Piece]) -> Bool {
  opaque

  is_all_seen(repeat, pieces) and every piece in pieces { follows(piece, repeat) }
}

// A round can start anywhere, so it's enough to consider those that start at the layout's left.
spec fn is_shown_by(repeat: Repeat, pieces: [Piece]) -> Bool {
  repeat.origin == extent_of(pieces)?.left
    and explains(repeat, pieces)
    and recurs_twice(pieces, repeat.dyes.size)
}

// The shortest repeat that explains every stripe of the pieces, if they show one.
pub fn find_repeat(pieces: [Piece]) -> Repeat? {
  claim if are_one_cloth(pieces) and result is some(found) {
    explains(found, pieces) and recurs_twice(pieces, found.dyes.size)
  }

  // Missing a repeat would hide the alternatives that it gives.
  claim every repeat: Repeat {
    if is_shown_by(repeat, pieces) {
      result is some(found) and found.dyes.size <= repeat.dyes.size
    }
  }

  weave = weave_of(pieces)
  changes = color_changes(weave.dyes)
  prove every repeat: Repeat {
    if is_shown_by(repeat, pieces) {
      is_round_of(repeat.dyes, weave.dyes, repeat.dyes.size)
        and has_two_pairs(changes, repeat.dyes.size)
        and 2 <= repeat.dyes.size < weave.dyes.size
    }
  } by {
    rounds_explain(repeat, weave, pieces)
    pairs_recur(changes, repeat.dyes.size, weave, pieces)
  }

  for period in 2..weave.dyes.size {
    invariant every repeat: Repeat {
      if is_shown_by(repeat, pieces) { period <= repeat.dyes.size }
    }

    if not come_round_again(changes, period) { continue }
    found = Repeat { origin: weave.left, dyes: folded(weave.dyes, period) else continue }
    proof rounds_explain(found, weave, pieces)
    proof pairs_recur(changes, period, weave, pieces)
    return found
  }

  none
}

fn come_round_again(changes: Set<Int>, period: Size) -> Bool {
  claim result == has_two_pairs(changes, period)

  recurring = changes.keys().filter(x => changes.has(x + period))
  prove if recurring.size >= 2 {
    recurring[0] != recurring[1]
      and is_paired(changes, recurring[0], period)
      and is_paired(changes, recurring[1], period)
  }

  recurring.size >= least_recurring_changes
}

fn color_changes(dyes: [Dye?]) -> Set<Int> {
  claim every x: Int { result.has(x) == is_change(dyes, x) }

  var changes = Set<Int>()
  for x in 1..dyes.size {
    if dyes[x - 1] is some(before) and dyes[x] is some(after) and before != after { changes.add(x) }
  }

  changes
}

// Lays each round of `period` columns on the first. Returns none if they clash or leave a gap.
fn folded(dyes: [Dye?], period: Size) -> List<Dye>? {
  proved require period > 0
  claim if result is some(found) { is_round_of(found, dyes, period) }
  claim every other: List<Dye> {
    if is_round_of(other, dyes, period) { result is not none }
  }

  var round: List<Dye?> = List.filled(period, none)
  for x, known in dyes {
    invariant every at in 0..x { dyes[at] is none or dyes[at] == round[at % period] }
    invariant every i in 0..period {
      round[i] is none or any at in 0..x { at % period == i and dyes[at] == round[i] }
    }

    dye = known else continue
    if round[x % period] is some(earlier) and earlier != dye { return none }
    round[x % period] = dye
  }

  if round.has(none) { none } else { round.filter_map(dye => dye) }
}
