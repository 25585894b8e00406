// A fragment's exact positions. The stripes fix them across the cloth, and resting.stet says how
// far along it they are.
import ./extent { Extent, extent_of, holds_all }
import ./layout { are_one_cloth, keep_the_rules }
import ./likeness { agrees_with_all }
import ./match_rule {
  are_the_matches, have_a_sequence_in_common, is_borne_out, is_free, is_match_within,
}
import ./near_rule { is_clear }
import ./piece { Piece, Pose, shared_columns }
import ./proofs/offers { exact_position_is_free }
import ./proofs/sliding { can_slide_to_rest, comes_to_rest, has_room }
import ./resting { slide_along_warp }
import ./stripes { cells_per_cm }
import ./trial { Trial }
import ./weave { Repeat }

const wide_stripe = 5 * cells_per_cm

pub fn matching_poses(trial: Trial, repeat: Repeat?) -> List<Pose> {
  // No offer clashes with a stripe, overlaps a fragment or crosses a finished edge.
  claim every pose in result {
    every other in trial.others { keep_the_rules(trial.at(pose), other) }
  }

  claim are_the_matches(result, trial, repeat)

  extent = extent_of(trial.others) else return []
  poses =
    poses_one_way_up(trial, false, extent, repeat) + poses_one_way_up(trial, true, extent, repeat)
  prove every pose: Pose {
    if are_one_cloth(trial.others) and is_clear(trial.at(pose), trial.others) {
      can_slide_to_rest(trial, pose, extent)
    }
  } by {
    comes_to_rest(trial, pose, extent)
  }

  prove every pose in poses { is_free(trial.at(pose), trial.others) } by {
    exact_position_is_free(trial, pose, repeat)
  }

  poses
}

fn poses_one_way_up(trial: Trial, is_turned: Bool, extent: Extent, repeat: Repeat?) -> List<Pose> {
  proved require holds_all(extent, trial.others) and not trial.others.is_empty()
  require has_room(extent, trial.at(Pose { is_turned }).shape.length)
  claim every pose: Pose {
    result.has(pose)
      == (pose.is_turned == is_turned and is_match_within(trial, pose, extent, repeat))
  }

  claim result.all_distinct(pose => pose)

  width = trial.at(Pose { is_turned }).shape.width()
  reach = repeat?.period() else 0
  var poses = List<Pose>()
  for x in extent.left - width - reach..extent.right + reach {
    invariant every pose: Pose {
      poses.has(pose)
        == (pose.x < x
          and pose.is_turned == is_turned
          and is_match_within(trial, pose, extent, repeat))
    }

    start = Pose { x, is_turned }
    if lines_up(trial.at(start), trial.others, extent, repeat) {
      poses.append(slide_along_warp(trial, start, extent))
    }
  }

  poses
}

// The stripes clash with nothing, and either a placed piece or the repeat bears them out.
fn lines_up(piece: Piece, others: [Piece], extent: Extent, repeat: Repeat?) -> Bool {
  claim result == is_borne_out(piece, others, extent, repeat)

  if not agrees_with_all(piece, others) { return false }
  if others.any(other => share_a_sequence(piece, other)) { return true }

  // Past an open side the repeat could go on for ever, so only its next round is offered.
  pattern = repeat else return false
  gap = max(piece.left() - extent.right, extent.left - piece.right())
  gap < pattern.period() and pattern.is_followed_by(piece)
}

// One shared color isn't a sequence, unless it's wide, or all that one of the pieces has.
fn share_a_sequence(a: Piece, b: Piece) -> Bool {
  claim result == have_a_sequence_in_common(a, b)

  (first, end) = shared_columns(a, b)
  if first == end { return false }
  end - first >= wide_stripe
    or not is_one_color(a, first, end)
    or is_one_color(a, a.left(), a.right())
    or is_one_color(b, b.left(), b.right())
}

fn is_one_color(piece: Piece, first: Int, end: Int) -> Bool {
  piece.shape.is_one_color(first - piece.left(), end - piece.left())
}

pub fn stands_alone(piece: Piece, others: [Piece]) -> Bool {
  others.all(other => other.right() <= piece.left() or piece.right() <= other.left())
}
