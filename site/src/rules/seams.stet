// Where the torn edges of two pieces meet, so that a warp thread runs from one into the other.
import ./piece { Piece, come_within, shared_columns }
import ./stripes { cells_per_cm }

// Tracings are rough, so edges that are one cell apart still meet.
pub const seam_gap = 1

const shortest_firm_seam = 3 * cells_per_cm

// The columns in which the two pieces meet.
pub fn seam_columns(a: Piece, b: Piece) -> List<Int> {
  (first, end) = shared_columns(a, b)
  List.filled_by(end - first, i => first + i).filter(x => come_within(a, b, x, seam_gap))
}

pub fn seam_length(piece: Piece, others: [Piece]) -> Int {
  others.sum(other => seam_columns(piece, other).size)
}

// Any two ragged edges touch somewhere. These meet for 3 cm or more, and along at least half of the
// columns that they share.
pub fn fit_closely(a: Piece, b: Piece) -> Bool {
  (first, end) = shared_columns(a, b)
  length = seam_columns(a, b).size
  length >= shortest_firm_seam and 2 * length >= end - first
}
