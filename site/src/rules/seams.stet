// Where the torn edges of two pieces meet, so that a warp thread runs from one into the other.
import ./piece { Piece, come_within, have_cells_within, shared_columns }
import ./stripes { cells_per_cm }

// Tracings are rough, so edges that are one cell apart still meet.
pub const seam_gap = 1

const shortest_seam = 3 * cells_per_cm
const long_stretch = 5 * cells_per_cm

spec fn common_columns(a: Piece, b: Piece) -> [Int] {
  range_list(max(a.left(), b.left()), min(a.right(), b.right()))
}

spec fn meeting_columns(a: Piece, b: Piece) -> [Int] {
  common_columns(a, b).filter(x => have_cells_within(a, b, x, 1))
}

// Both were traced, and they're within 5 mm for 5 cm unbroken, or for 3 cm in all and half of the
// width that they share.
pub spec fn edges_fit(a: Piece, b: Piece) -> Bool {
  opaque

  if not a.shape.is_traced or not b.shape.is_traced { return false }
  seam = meeting_columns(a, b)
  (any last in 9..seam.size { seam[last] - seam[last - 9] <= 9 })
    or (seam.size >= 6 and 2 * seam.size >= common_columns(a, b).size)
}

pub fn seam_columns(a: Piece, b: Piece) -> List<Int> {
  claim result == meeting_columns(a, b)

  (first, end) = shared_columns(a, b)
  List.filled_by(end - first, i => first + i).filter(x => come_within(a, b, x, seam_gap))
}

pub fn seam_length(piece: Piece, others: [Piece]) -> Int {
  others.sum(other => seam_columns(piece, other).size)
}

// Any two ragged edges touch somewhere. To be a join they have to meet along half of the columns
// that they share, or else for a long stretch, as they do when cloth is missing beside the seam.
pub fn fit_closely(a: Piece, b: Piece) -> Bool {
  claim result == edges_fit(a, b)

  if not are_traced(a, b) { return false }
  (first, end) = shared_columns(a, b)
  seam = seam_columns(a, b)
  seam.size >= shortest_seam and (2 * seam.size >= end - first or has_long_stretch(seam))
}

// They meet across enough threads for a join, but one has no torn edge to tell by.
pub fn meet_untraced(a: Piece, b: Piece) -> Bool {
  (first, end) = shared_columns(a, b)
  not are_traced(a, b) and end - first >= shortest_seam and not seam_columns(a, b).is_empty()
}

pub fn are_traced(a: Piece, b: Piece) -> Bool { a.shape.is_traced and b.shape.is_traced }

fn has_long_stretch(seam: [Int]) -> Bool {
  for last in long_stretch - 1..seam.size {
    if seam[last] - seam[last + 1 - long_stretch] < long_stretch { return true }
  }

  false
}
