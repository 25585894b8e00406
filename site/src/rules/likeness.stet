// How alike the stripes of pieces are, when they don't agree to the cell.
import ./near_rule { are_alike, have_a_change_in_common, have_nearly_the_same_colors, pair_off }
import ./offer_rule { is_unlike_at, unlike_threads }
import ./piece { Piece, have_same_colors, shared_columns, stripes_agree }

// How many cells out a change of color may be.
pub const slack = 1

pub fn agrees_with_all(piece: Piece, others: [Piece]) -> Bool {
  claim result == every other in others { have_same_colors(piece, other) }

  others.all(other => stripes_agree(piece, other))
}

pub fn pieces_unlike(piece: Piece, others: [Piece]) -> List<Piece> {
  claim every it: Piece {
    result.has(it) == (others.has(it) and not have_same_colors(piece, it))
  }

  others.filter(other => not stripes_agree(piece, other))
}

// The table's columns in which the piece differs from any of the others.
pub fn differing_threads(piece: Piece, others: [Piece]) -> List<Int> {
  claim result == unlike_threads(piece, others)
  claim every x: Int { result.has(x) == is_unlike_at(piece, others, x) }

  threads = List.filled_by(piece.shape.width(), i => piece.left() + i)
  prove threads == range_list(piece.left(), piece.right())
  threads.filter(x => differs_at(piece, others, x))
}

fn differs_at(piece: Piece, others: [Piece], x: Int) -> Bool {
  claim result == is_unlike_at(piece, others, x)

  dye = piece.column(x).dye
  others.any(other => other.left() <= x < other.right() and other.column(x).dye != dye)
}

// In cells. A thread counts once, however many pieces it differs from.
pub fn difference(piece: Piece, others: [Piece]) -> Int { differing_threads(piece, others).size }

pub fn share_a_change(a: Piece, b: Piece) -> Bool {
  claim result == have_a_change_in_common(a, b)

  for x in a.left() + 1..a.right() {
    if not changes_at(a, x) { continue }
    for y in x - slack..=x + slack {
      if are_partners(a, b, x - 1, y - 1) and are_partners(a, b, x, y) { return true }
    }
  }

  false
}

pub fn stripes_nearly_agree(a: Piece, b: Piece) -> Bool {
  claim result == have_nearly_the_same_colors(a, b)

  (first, end) = shared_columns(a, b)
  if first == end { return true }
  for shift in -slack..=slack {
    if run_together(a, b, a.left(), a.left() + shift) { return true }
    if run_together(a, b, b.left() + shift, b.left()) { return true }
  }

  false
}

// Walks across both pieces until one of them ends. At a change of color, each waits for the other.
fn run_together(a: Piece, b: Piece, from_a: Int, from_b: Int) -> Bool {
  claim result == pair_off(a, b, from_a, from_b)

  var (x, y) = (from_a, from_b)
  while are_partners(a, b, x, y) {
    invariant pair_off(a, b, x, y) == pair_off(a, b, from_a, from_b)

    if x + 1 == a.right() or y + 1 == b.right() { return true }
    (x, y) = match (changes_at(a, x + 1), changes_at(b, y + 1)) {
      (true, false) => (x, y + 1)
      (false, true) => (x + 1, y)
      else => (x + 1, y + 1)
    }
  }

  false
}

fn changes_at(piece: Piece, x: Int) -> Bool { piece.column(x - 1).dye != piece.column(x).dye }

fn are_partners(a: Piece, b: Piece, x: Int, y: Int) -> Bool {
  claim result == are_alike(a, b, x, y)

  are_inside = a.left() <= x < a.right() and b.left() <= y < b.right()
  are_inside and (x - y).abs() <= slack and a.column(x).dye == b.column(y).dye
}
