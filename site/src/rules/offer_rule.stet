// Which near positions are offered beside the exact ones. It calls none of the code in
// offering.stet, which is proved to agree with it.
import ./extent { extent_of }
import ./match_rule { is_at_rest }
import ./near_rule { is_nearly_borne_out }
import ./piece { Cutout, Piece, Pose, have_same_colors }

// `exact` are the fragment's exact positions, and `here` is where it lies, if it's placed.
pub spec fn are_the_offers(
  poses: [Pose],
  exact: [Pose],
  cutout: Cutout,
  here: Pose?,
  others: [Piece],
) -> Bool {
  opaque

  poses.all_distinct(pose => pose) and every pose: Pose {
    poses.has(pose)
      == (exact.has(pose)
        or is_kept(cutout, pose, here, others)
        or (is_near_position(cutout, pose, others)
          and not is_left_out(cutout, pose, exact, here, others)))
  }
}

pub spec fn is_near_position(cutout: Cutout, pose: Pose, others: [Piece]) -> Bool {
  opaque

  is_nearly_borne_out(cutout.at(Pose { ..pose, y: 0 }), others)
    and rests_and_differs(cutout, pose, others)
}

// A placed piece needn't share a change of color, since another may have come to differ from it.
pub spec fn is_kept(cutout: Cutout, pose: Pose, here: Pose?, others: [Piece]) -> Bool {
  here == pose and rests_and_differs(cutout, pose, others)
}

pub spec fn rests_and_differs(cutout: Cutout, pose: Pose, others: [Piece]) -> Bool {
  opaque

  extent_of(others) is some(extent)
    and is_at_rest(cutout, pose, others, extent)
    and any other in others { not have_same_colors(cutout.at(pose), other) }
}

// One place is one offer.
pub spec fn is_left_out(
  cutout: Cutout,
  pose: Pose,
  exact: [Pose],
  here: Pose?,
  others: [Piece],
) -> Bool {
  any rival: Pose {
    rival.is_turned == pose.is_turned
      and (rival.x == pose.x - 1 or rival.x == pose.x + 1)
      and (exact.has(rival)
        or is_kept(cutout, rival, here, others)
        or (is_near_position(cutout, rival, others)
          and is_closer(cutout.at(rival), cutout.at(pose), others)))
  }
}

pub spec fn is_closer(rival: Piece, piece: Piece, others: [Piece]) -> Bool {
  opaque

  (theirs, ours) = (unlike_threads(rival, others).size, unlike_threads(piece, others).size)
  theirs < ours or (theirs == ours and rival.left() < piece.left())
}

// The table's columns in which the piece differs from any of the others.
pub spec fn unlike_threads(piece: Piece, others: [Piece]) -> [Int] {
  range_list(piece.left(), piece.right()).filter(x => is_unlike_at(piece, others, x))
}

pub spec fn is_unlike_at(piece: Piece, others: [Piece], x: Int) -> Bool {
  piece.left() <= x < piece.right() and any other in others {
    other.left() <= x < other.right()
      and other.shape.columns[x - other.left()].dye != piece.shape.columns[x - piece.left()].dye
  }
}
