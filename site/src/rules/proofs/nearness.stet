// Facts about stripes that are within 5 mm of each other.
import ../near_rule { are_alike, have_nearly_the_same_colors, pair_off }
import ../piece { Piece, have_same_colors }

// However many stripes are out, a color is never more than 5 mm from the same color in the other
// piece. The outermost shared threads are let off, since theirs may be just past the other's side.
pub proof fn no_color_strays(a: Piece, b: Piece, x: Int) {
  require have_nearly_the_same_colors(a, b)
  require max(a.left(), b.left()) < x < min(a.right(), b.right()) - 1
  claim has_a_partner(a, b, x)

  prove every from_a: Int {
    every from_b: Int {
      if from_a <= x and pair_off(a, b, from_a, from_b) { has_a_partner(a, b, x) }
    }
  } by {
    finds_a_partner(a, b, from_a, from_b, x)
  }
}

spec fn has_a_partner(a: Piece, b: Piece, x: Int) -> Bool {
  are_alike(a, b, x, x - 1) or are_alike(a, b, x, x) or are_alike(a, b, x, x + 1)
}

proof fn finds_a_partner(a: Piece, b: Piece, from_a: Int, from_b: Int, x: Int) {
  require from_a <= x < min(a.right(), b.right()) - 1 and pair_off(a, b, from_a, from_b)
  decreases a.right() - from_a + b.right() - from_b
  claim has_a_partner(a, b, x)

  if from_a == x { return }
  if pair_off(a, b, from_a + 1, from_b) {
    finds_a_partner(a, b, from_a + 1, from_b, x)
  } else if pair_off(a, b, from_a, from_b + 1) {
    finds_a_partner(a, b, from_a, from_b + 1, x)
  } else {
    finds_a_partner(a, b, from_a + 1, from_b + 1, x)
  }
}

pub proof fn same_colors_are_near(a: Piece, b: Piece) {
  claim if have_same_colors(a, b) { have_nearly_the_same_colors(a, b) }

  first = max(a.left(), b.left())
  if have_same_colors(a, b) and first < min(a.right(), b.right()) { pairs_in_step(a, b, first) }
}

proof fn pairs_in_step(a: Piece, b: Piece, x: Int) {
  require have_same_colors(a, b) and a.left() <= x < a.right() and b.left() <= x < b.right()
  decreases a.right() - x
  claim pair_off(a, b, x, x)

  if x + 1 < min(a.right(), b.right()) { pairs_in_step(a, b, x + 1) }
}

pub proof fn nearness_is_mutual(a: Piece, b: Piece) {
  claim have_nearly_the_same_colors(a, b) == have_nearly_the_same_colors(b, a)

  prove every x: Int {
    every y: Int { pair_off(a, b, x, y) == pair_off(b, a, y, x) }
  } by {
    pairs_either_way(a, b, x, y)
  }
}

proof fn pairs_either_way(a: Piece, b: Piece, x: Int, y: Int) {
  decreases a.right() - x + b.right() - y
  claim pair_off(a, b, x, y) == pair_off(b, a, y, x)

  if a.left() <= x < a.right() and b.left() <= y < b.right() {
    pairs_either_way(a, b, x + 1, y)
    pairs_either_way(a, b, x, y + 1)
    pairs_either_way(a, b, x + 1, y + 1)
  }
}

// The stripes are the same all along the warp.
pub proof fn sliding_keeps_nearness(a: Piece, slid: Piece, b: Piece) {
  require identical(slid.shape, a.shape) and slid.left() == a.left()
  claim have_nearly_the_same_colors(a, b) == have_nearly_the_same_colors(slid, b)
}
