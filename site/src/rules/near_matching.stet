// Where a fragment could lie, if a stripe had shrunk or stretched.
import ./extent { Extent, extent_of, holds_all }
import ./layout { lies_clear }
import ./likeness { agrees_with_all, share_a_change, slack, stripes_nearly_agree }
import ./near_rule { is_clear, is_near_match, is_nearly_borne_out }
import ./offer_rule { is_near_position }
import ./piece { Cutout, Piece, Pose }
import ./proofs/sliding { has_room, is_clear_nearby }
import ./resting { slide_along_warp }
import ./trial { Trial }

pub fn near_poses(trial: Trial) -> List<Pose> {
  claim every pose: Pose { result.has(pose) == is_near_position(trial, pose) }

  extent = extent_of(trial.others) else return []
  near_poses_one_way_up(trial, false, extent) + near_poses_one_way_up(trial, true, extent)
}

fn near_poses_one_way_up(trial: Trial, is_turned: Bool, extent: Extent) -> List<Pose> {
  proved require extent_of(trial.others) == extent
  claim every pose: Pose {
    result.has(pose) == (pose.is_turned == is_turned and is_near_position(trial, pose))
  }

  var poses = List<Pose>()
  for x in extent.left - trial.at(Pose { is_turned }).shape.width()..extent.right {
    invariant every pose: Pose {
      poses.has(pose)
        == (pose.x < x and pose.is_turned == is_turned and is_near_position(trial, pose))
    }

    start = Pose { x, is_turned }
    if not agrees_with_all(trial.at(start), trial.others)
        and nearly_lines_up(trial.at(start), trial.others) {
      poses.append(slide_along_warp(trial, start, extent))
    }
  }

  poses
}

// A near match counts against certainty, whether or not it's offered.
pub fn nearly_matches_elsewhere(trial: Trial) -> Bool {
  claim result == any pose: Pose { is_near_match(trial, pose) }

  extent = extent_of(trial.others) else return false
  nearly_matches_one_way_up(trial, false, extent) or nearly_matches_one_way_up(trial, true, extent)
}

fn nearly_matches_one_way_up(trial: Trial, is_turned: Bool, extent: Extent) -> Bool {
  proved require holds_all(extent, trial.others) and not trial.others.is_empty()
  claim result == any pose: Pose { pose.is_turned == is_turned and is_near_match(trial, pose) }

  for x in extent.left - trial.at(Pose { is_turned }).shape.width()..extent.right {
    invariant every pose: Pose {
      not (pose.x < x and pose.is_turned == is_turned and is_near_match(trial, pose))
    }

    if trial.here is some(here) and is_turned == here.is_turned and (x - here.x).abs() <= slack {
      continue
    }

    start = Pose { x, is_turned }
    if nearly_lines_up(trial.at(start), trial.others)
        and finds_room(trial.cutout, start, trial.others, extent) {
      return true
    }
  }

  false
}

// Whether the fragment can lie anywhere along the warp from `start`.
fn finds_room(cutout: Cutout, start: Pose, others: [Piece], extent: Extent) -> Bool {
  proved require holds_all(extent, others) and not others.is_empty()
  require has_room(extent, cutout.at(start).shape.length)
  claim result == any pose: Pose {
    pose.x == start.x and pose.is_turned == start.is_turned and is_clear(cutout.at(pose), others)
  }

  first = extent.top - cutout.at(start).shape.length
  for y in first..extent.bottom + 1 {
    invariant every pose: Pose {
      not (first <= pose.y < y
        and pose.x == start.x
        and pose.is_turned == start.is_turned
        and is_clear(cutout.at(pose), others))
    }

    if lies_clear(cutout.at(Pose { ..start, y }), others) { return true }
  }

  prove every pose: Pose {
    if pose.x == start.x and pose.is_turned == start.is_turned {
      not is_clear(cutout.at(pose), others)
    }
  } by {
    is_clear_nearby(cutout, pose, others, extent)
  }

  false
}

fn nearly_lines_up(piece: Piece, others: [Piece]) -> Bool {
  claim result == is_nearly_borne_out(piece, others)

  others.all(other => stripes_nearly_agree(piece, other))
    and others.any(other => share_a_change(piece, other))
}
