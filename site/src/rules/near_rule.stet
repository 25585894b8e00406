// What counts as a near match. It calls none of the code in near_matching.stet or
// likeness.stet, which is proved to agree with it.
import ./piece { Piece, Pose, keep_clear }
import ./trial { Trial }

// The fragment could lie at `pose`, which is over 5 mm across from where it does or the other way
// up, if its stripes had shrunk or stretched a little.
pub spec fn is_near_match(trial: Trial, pose: Pose) -> Bool {
  not (trial.here is some(here) and pose.is_turned == here.is_turned and -1 <= pose.x - here.x <= 1)
    and is_nearly_borne_out(trial.at(Pose { ..pose, y: 0 }), trial.others)
    and is_clear(trial.at(pose), trial.others)
}

pub spec fn is_clear(piece: Piece, others: [Piece]) -> Bool {
  opaque

  every other in others { keep_clear(piece, other) }
}

pub spec fn is_nearly_borne_out(piece: Piece, others: [Piece]) -> Bool {
  opaque

  (every other in others { have_nearly_the_same_colors(piece, other) })
    and any other in others { have_a_change_in_common(piece, other) }
}

// Both have a change between the same two colors, at most one cell apart.
pub spec fn have_a_change_in_common(a: Piece, b: Piece) -> Bool {
  any x in a.left() + 1..a.right() {
    a.shape.columns[x - 1 - a.left()].dye != a.shape.columns[x - a.left()].dye
      and any y in x - 1..=x + 1 { are_alike(a, b, x - 1, y - 1) and are_alike(a, b, x, y) }
  }
}

// Any threads that they share can be paired off, from where one of the pieces begins.
pub spec fn have_nearly_the_same_colors(a: Piece, b: Piece) -> Bool {
  a.right() <= b.left()
    or b.right() <= a.left()
    or (any y in a.left() - 1..=a.left() + 1 { pair_off(a, b, a.left(), y) })
    or (any x in b.left() - 1..=b.left() + 1 { pair_off(a, b, x, b.left()) })
}

// From these two columns until one of the pieces ends, each thread has a partner that's like it,
// and the partners are in order. So the colors are too, and no change is more than one cell out.
pub spec fn pair_off(a: Piece, b: Piece, x: Int, y: Int) -> Bool {
  decreases a.right() - x + b.right() - y

  are_alike(a, b, x, y)
    and (x + 1 == a.right()
      or y + 1 == b.right()
      or pair_off(a, b, x + 1, y)
      or pair_off(a, b, x, y + 1)
      or pair_off(a, b, x + 1, y + 1))
}

// The table's column `x` in one piece and `y` in the other have one color, at most one cell apart.
pub spec fn are_alike(a: Piece, b: Piece, x: Int, y: Int) -> Bool {
  a.left() <= x < a.right()
    and b.left() <= y < b.right()
    and -1 <= x - y <= 1
    and a.shape.columns[x - a.left()].dye == b.shape.columns[y - b.left()].dye
}
