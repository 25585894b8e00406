// Which near positions are offered beside the exact ones. It calls none of the code in
// offering.stet, which is proved to agree with it.
import ./extent { extent_of }
import ./match_rule { is_at_rest }
import ./near_rule { is_nearly_borne_out }
import ./piece { Piece, Pose, have_same_colors }
import ./trial { Trial }

// `exact` are the fragment's exact positions.
pub spec fn are_the_offers(poses: [Pose], exact: [Pose], trial: Trial) -> Bool {
  opaque

  poses.all_distinct(pose => pose) and every pose: Pose {
    poses.has(pose)
      == (exact.has(pose)
        or is_kept(trial, pose)
        or (is_near_position(trial, pose) and not is_left_out(trial, pose, exact)))
  }
}

pub spec fn is_near_position(trial: Trial, pose: Pose) -> Bool {
  opaque

  is_nearly_borne_out(trial.at(Pose { ..pose, y: 0 }), trial.others)
    and rests_and_differs(trial, pose)
}

// A placed piece needn't share a change of color, since another may have come to differ from it.
pub spec fn is_kept(trial: Trial, pose: Pose) -> Bool {
  trial.here == pose and rests_and_differs(trial, pose)
}

pub spec fn rests_and_differs(trial: Trial, pose: Pose) -> Bool {
  opaque

  extent_of(trial.others) is some(extent)
    and is_at_rest(trial, pose, extent)
    and any other in trial.others { not have_same_colors(trial.at(pose), other) }
}

// One place is one offer.
pub spec fn is_left_out(trial: Trial, pose: Pose, exact: [Pose]) -> Bool {
  any rival: Pose {
    rival.is_turned == pose.is_turned
      and (rival.x == pose.x - 1 or rival.x == pose.x + 1)
      and (exact.has(rival)
        or is_kept(trial, rival)
        or (is_near_position(trial, rival)
          and is_closer(trial.at(rival), trial.at(pose), trial.others)))
  }
}

pub spec fn is_closer(rival: Piece, piece: Piece, others: [Piece]) -> Bool {
  opaque

  (theirs, ours) = (unlike_threads(rival, others).size, unlike_threads(piece, others).size)
  theirs < ours or (theirs == ours and rival.left() < piece.left())
}

// The table's columns in which the piece differs from any of the others.
pub spec fn unlike_threads(piece: Piece, others: [Piece]) -> [Int] {
  range_list(piece.left(), piece.right()).filter(x => is_unlike_at(piece, others, x))
}

pub spec fn is_unlike_at(piece: Piece, others: [Piece], x: Int) -> Bool {
  piece.left() <= x < piece.right() and any other in others {
    other.left() <= x < other.right()
      and other.shape.columns[x - other.left()].dye != piece.shape.columns[x - piece.left()].dye
  }
}
