// What follows from the meaning of an offer.
import ../layout { all_keep_the_rules, keep_the_rules }
import ../match_rule { is_free, is_match }
import ../near_rule { is_near_match }
import ../offer_rule { are_the_offers, is_near_position, rests_and_differs }
import ../piece { Cutout, Piece, Pose }
import ../weave { Repeat }
import ./nearness { nearness_is_mutual, same_colors_are_near, sliding_keeps_nearness }

pub proof fn exact_position_is_free(cutout: Cutout, pose: Pose, others: [Piece], repeat: Repeat?) {
  claim if is_match(cutout, pose, others, repeat) { is_free(cutout.at(pose), others) }

  if is_match(cutout, pose, others, repeat) {
    prove every other in others { keep_the_rules(cutout.at(pose), other) } by {
      same_colors_are_near(cutout.at(pose), other)
    }
  }
}

pub proof fn near_position_is_free(cutout: Cutout, pose: Pose, others: [Piece]) {
  claim if is_near_position(cutout, pose, others) { is_free(cutout.at(pose), others) }

  if is_near_position(cutout, pose, others) {
    prove every other in others { keep_the_rules(cutout.at(pose), other) } by {
      sliding_keeps_nearness(cutout.at(Pose { ..pose, y: 0 }), cutout.at(pose), other)
    }
  }
}

pub proof fn placed_piece_is_free(piece: Piece, pieces: [Piece]) {
  require all_keep_the_rules(pieces) and pieces.has(piece)
  claim every other in pieces { other.id == piece.id or keep_the_rules(piece, other) }

  prove every other in pieces { other.id == piece.id or keep_the_rules(piece, other) } by {
    nearness_is_mutual(piece, other)
  }
}

pub proof fn offers_can_be_sorted(
  poses: [Pose],
  sorted: [Pose],
  exact: [Pose],
  cutout: Cutout,
  here: Pose?,
  others: [Piece],
) {
  require are_the_offers(poses, exact, cutout, here, others) and is_permutation(sorted, poses)
  claim are_the_offers(sorted, exact, cutout, here, others)
}

// A near position is then 5 mm across from where the piece lies, and so it's left out.
pub proof fn only_here_is_offered(
  poses: [Pose],
  exact: [Pose],
  cutout: Cutout,
  here: Pose,
  others: [Piece],
) {
  require are_the_offers(poses, exact, cutout, here, others)
    and every pose in exact { pose == here }
  require exact.has(here) or rests_and_differs(cutout, here, others)
  require every pose: Pose { not is_near_match(cutout, here, pose, others) }
  require every pose: Pose {
    if pose.x == here.x and pose.is_turned == here.is_turned and pose != here {
      not rests_and_differs(cutout, pose, others)
    }
  }

  claim poses == [here]

  prove poses.has(here) and every pose in poses { pose == here }
}
