// Where the torn edges of two pieces meet, so that a warp thread runs from one into the other.
import ./piece { Piece, come_within, shared_columns }
import ./stripes { cells_per_cm }

// Tracings are rough, so edges that are one cell apart still meet.
pub const seam_gap = 1

const shortest_seam = 3 * cells_per_cm
const long_stretch = 5 * cells_per_cm

// The columns in which the two pieces meet.
pub fn seam_columns(a: Piece, b: Piece) -> List<Int> {
  (first, end) = shared_columns(a, b)
  List.filled_by(end - first, i => first + i).filter(x => come_within(a, b, x, seam_gap))
}

pub fn seam_length(piece: Piece, others: [Piece]) -> Int {
  others.sum(other => seam_columns(piece, other).size)
}

// Any two ragged edges touch somewhere. To be a join they have to meet along half of the columns
// that they share, or else for a long stretch, as they do when cloth is missing beside the seam.
pub fn fit_closely(a: Piece, b: Piece) -> Bool {
  (first, end) = shared_columns(a, b)
  seam = seam_columns(a, b)
  seam.size >= shortest_seam and (2 * seam.size >= end - first or has_long_stretch(seam))
}

fn has_long_stretch(seam: [Int]) -> Bool {
  for last in long_stretch - 1..seam.size {
    if seam[last] - seam[last + 1 - long_stretch] < long_stretch { return true }
  }

  false
}
