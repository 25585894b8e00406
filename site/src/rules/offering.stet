// The positions that a fragment is offered: all of its exact ones, and a near one for each other
// place where its stripes are within 5 mm.
import ./extent { extent_of }
import ./likeness { agrees_with_all, difference }
import ./match_rule { is_free }
import ./near_matching { near_poses }
import ./offer_rule { are_the_offers, is_closer, is_kept, is_left_out, rests_and_differs }
import ./piece { Cutout, Piece, Pose }
import ./proofs/offers { near_position_is_free }
import ./resting { can_rest }
import ./trial { Trial }

pub fn with_near_poses(exact: [Pose], trial: Trial) -> List<Pose> {
  claim are_the_offers(result, exact, trial)

  // No near offer is over 5 mm out, overlaps a fragment or crosses a finished edge.
  claim every pose in result {
    exact.has(pose) or trial.here == pose or is_free(trial.at(pose), trial.others)
  }

  var always: List<Pose> = exact
  if trial.here is some(pose) and lies_near(trial, pose) { always.push(pose) }
  near = near_poses(trial)
  prove every pose in near { is_free(trial.at(pose), trial.others) } by {
    near_position_is_free(trial, pose)
  }

  best = near.filter(pose => not is_outdone(trial.cutout, pose, always, near, trial.others))
  prove every pose: Pose {
    always.has(pose) == (exact.has(pose) or is_kept(trial, pose))
  }

  prove every pose in near {
    is_outdone(trial.cutout, pose, always, near, trial.others) == is_left_out(trial, pose, exact)
  }

  Set.of(always + best).keys()
}

fn is_outdone(cutout: Cutout, pose: Pose, always: [Pose], near: [Pose], others: [Piece]) -> Bool {
  always.any(rival => are_side_by_side(pose, rival)) or near.any(rival => {
    are_side_by_side(pose, rival) and differs_less(cutout.at(rival), cutout.at(pose), others)
  })
}

fn lies_near(trial: Trial, pose: Pose) -> Bool {
  claim result == rests_and_differs(trial, pose)

  extent = extent_of(trial.others) else return false
  not agrees_with_all(trial.at(pose), trial.others) and can_rest(trial, pose, extent)
}

fn are_side_by_side(a: Pose, b: Pose) -> Bool {
  a.is_turned == b.is_turned and (a.x - b.x).abs() == 1
}

// A tie goes to the one on the left.
fn differs_less(rival: Piece, piece: Piece, others: [Piece]) -> Bool {
  claim result == is_closer(rival, piece, others)

  (difference(rival, others), rival.left()) < (difference(piece, others), piece.left())
}
