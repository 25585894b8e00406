// What follows from the meaning of an offer.
import ../layout { all_keep_the_rules, keep_the_rules }
import ../match_rule { is_free, is_match }
import ../near_rule { is_near_match }
import ../offer_rule { are_the_offers, is_near_position, rests_and_differs }
import ../piece { Piece, Pose }
import ../trial { Trial }
import ../weave { Repeat }
import ./nearness { nearness_is_mutual, same_colors_are_near, sliding_keeps_nearness }

pub proof fn exact_position_is_free(trial: Trial, pose: Pose, repeat: Repeat?) {
  claim if is_match(trial, pose, repeat) { is_free(trial.at(pose), trial.others) }

  if is_match(trial, pose, repeat) {
    prove every other in trial.others { keep_the_rules(trial.at(pose), other) } by {
      same_colors_are_near(trial.at(pose), other)
    }
  }
}

pub proof fn near_position_is_free(trial: Trial, pose: Pose) {
  claim if is_near_position(trial, pose) { is_free(trial.at(pose), trial.others) }

  if is_near_position(trial, pose) {
    prove every other in trial.others { keep_the_rules(trial.at(pose), other) } by {
      sliding_keeps_nearness(trial.at(Pose { ..pose, y: 0 }), trial.at(pose), other)
    }
  }
}

pub proof fn placed_piece_is_free(piece: Piece, pieces: [Piece]) {
  require all_keep_the_rules(pieces) and pieces.has(piece)
  claim every other in pieces { other.id == piece.id or keep_the_rules(piece, other) }

  prove every other in pieces { other.id == piece.id or keep_the_rules(piece, other) } by {
    nearness_is_mutual(piece, other)
  }
}

pub proof fn offers_can_be_sorted(poses: [Pose], sorted: [Pose], exact: [Pose], trial: Trial) {
  require are_the_offers(poses, exact, trial) and is_permutation(sorted, poses)
  claim are_the_offers(sorted, exact, trial)
}

// A near position is then 5 mm across from where the piece lies, and so it's left out.
pub proof fn only_here_is_offered(poses: [Pose], exact: [Pose], trial: Trial) {
  require are_the_offers(poses, exact, trial) and every pose in exact { trial.here == pose }
  require every pose: Pose { not is_near_match(trial, pose) }
  require trial.here is some(here)
    and (exact.has(here) or rests_and_differs(trial, here))
    and every pose: Pose {
      if pose.x == here.x and pose.is_turned == here.is_turned and pose != here {
        not rests_and_differs(trial, pose)
      }
    }

  claim trial.here is some(here) and poses == [here]

  prove trial.here is some(here) and poses.has(here) and every pose in poses { pose == here }
}
