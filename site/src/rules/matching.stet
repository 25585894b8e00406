// Where a fragment could go. Stripes fix a position across the cloth but say nothing about how far
// along it, so a position is one where the fragment has been slid along the warp until it rests.
import ./extent { Extent, extent_of, finished_sides, holds_all }
import ./layout { are_one_cloth, keep_the_rules, lies_clear }
import ./likeness { agrees_with_all }
import ./match_rule {
  are_the_matches, are_touching, has_a_cell_above, have_a_sequence_in_common, is_at_rest,
  is_borne_out, is_match_within, is_free, is_looser, lies_level, eases_to, squeezed_threads,
  stops_at,
}
import ./near_rule { is_clear }
import ./piece { Coordinate, Cutout, Piece, Pose, are_clear, come_within, covers, shared_columns }
import ./proofs/offers { exact_position_is_free }
import ./proofs/sliding { can_slide_to_rest, comes_to_rest, has_room }
import ./stripes { cells_per_cm }
import ./trial { Trial }
import ./weave { Repeat }

const wide_stripe = 5 * cells_per_cm

pub fn matching_poses(trial: Trial, repeat: Repeat?) -> List<Pose> {
  // No offer clashes with a stripe, overlaps a fragment or crosses a finished edge.
  claim every pose in result {
    every other in trial.others { keep_the_rules(trial.at(pose), other) }
  }

  claim are_the_matches(result, trial, repeat)

  extent = extent_of(trial.others) else return []
  poses =
    poses_one_way_up(trial, false, extent, repeat) + poses_one_way_up(trial, true, extent, repeat)
  prove every pose: Pose {
    if are_one_cloth(trial.others) and is_clear(trial.at(pose), trial.others) {
      can_slide_to_rest(trial, pose, extent)
    }
  } by {
    comes_to_rest(trial, pose, extent)
  }

  prove every pose in poses { is_free(trial.at(pose), trial.others) } by {
    exact_position_is_free(trial, pose, repeat)
  }

  poses
}

fn poses_one_way_up(trial: Trial, is_turned: Bool, extent: Extent, repeat: Repeat?) -> List<Pose> {
  proved require holds_all(extent, trial.others) and not trial.others.is_empty()
  require has_room(extent, trial.at(Pose { is_turned }).shape.length)
  claim every pose: Pose {
    result.has(pose)
      == (pose.is_turned == is_turned and is_match_within(trial, pose, extent, repeat))
  }

  claim result.all_distinct(pose => pose)

  width = trial.at(Pose { is_turned }).shape.width()
  reach = repeat?.period() else 0
  var poses = List<Pose>()
  for x in extent.left - width - reach..extent.right + reach {
    invariant every pose: Pose {
      poses.has(pose)
        == (pose.x < x
          and pose.is_turned == is_turned
          and is_match_within(trial, pose, extent, repeat))
    }

    start = Pose { x, is_turned }
    if lines_up(trial.at(start), trial.others, extent, repeat) {
      poses.append(slide_along_warp(trial, start, extent))
    }
  }

  poses
}

// Each place where the fragment can rest, in the same columns and the same way up as at `start`.
pub fn slide_along_warp(trial: Trial, start: Pose, extent: Extent) -> List<Pose> {
  proved require holds_all(extent, trial.others) and not trial.others.is_empty()
  claim every pose: Pose {
    result.has(pose)
      == (pose.x == start.x
        and pose.is_turned == start.is_turned
        and is_at_rest(trial, pose, extent))
  }

  claim result.all_distinct(pose => pose)

  var poses = List<Pose>(), obstacle: Size = 0
  for y in extent.top - trial.at(start).shape.length..extent.bottom + 1 {
    invariant every pose: Pose {
      poses.has(pose)
        == (pose.y < y
          and pose.x == start.x
          and pose.is_turned == start.is_turned
          and is_at_rest(trial, pose, extent))
    }

    // What was in the way at the last row usually still is.
    piece = trial.at(Pose { ..start, y })
    if not are_clear(piece, trial.others[obstacle]) { continue }
    match trial.others.find_where(other => not are_clear(piece, other)) {
      some(i) => obstacle = i
      none => if can_rest(trial, piece.pose, extent) { poses.push(piece.pose) }
    }
  }

  poses
}

// The stripes clash with nothing, and either a placed piece or the repeat bears them out.
fn lines_up(piece: Piece, others: [Piece], extent: Extent, repeat: Repeat?) -> Bool {
  claim result == is_borne_out(piece, others, extent, repeat)

  if not agrees_with_all(piece, others) { return false }
  if others.any(other => share_a_sequence(piece, other)) { return true }

  // Past an open side the repeat could go on for ever, so only its next round is offered.
  pattern = repeat else return false
  gap = max(piece.left() - extent.right, extent.left - piece.right())
  gap < pattern.period() and pattern.is_followed_by(piece)
}

// One shared color isn't a sequence, unless it's wide, or all that one of the pieces has.
fn share_a_sequence(a: Piece, b: Piece) -> Bool {
  claim result == have_a_sequence_in_common(a, b)

  (first, end) = shared_columns(a, b)
  if first == end { return false }
  end - first >= wide_stripe
    or not is_one_color(a, first, end)
    or is_one_color(a, a.left(), a.right())
    or is_one_color(b, b.left(), b.right())
}

fn is_one_color(piece: Piece, first: Int, end: Int) -> Bool {
  piece.shape.is_one_color(first - piece.left(), end - piece.left())
}

pub fn can_rest(trial: Trial, pose: Pose, extent: Extent) -> Bool {
  claim result == is_at_rest(trial, pose, extent)

  // Otherwise a piece that was squeezed in later would set its neighbors adrift.
  if trial.here is some(here)
      and Pose { ..here, y: pose.y } == pose
      and (here.y - pose.y).abs() <= 1 {
    placed = trial.at(here)
    if lies_clear(placed, trial.others) and squeeze(placed, trial.others) > 0 {
      return pose == here
    }
  }

  stops(trial.cutout, pose, trial.others, extent)
}

fn stops(cutout: Cutout, pose: Pose, others: [Piece], extent: Extent) -> Bool {
  claim result == stops_at(cutout, pose, others, extent)

  piece = cutout.at(pose)
  is_stopped = others.any(other => touch(piece, other)) or is_level(piece, others, extent)
  if not (is_stopped and lies_clear(piece, others)) { return false }
  squeeze(piece, others) == 0
    or not (can_ease(cutout, pose, -1, others) or can_ease(cutout, pose, 1, others))
}

// How many of the piece's threads have a cell that another piece has too.
pub fn squeeze(piece: Piece, others: [Piece]) -> Int {
  claim result == squeezed_threads(piece, others)

  level = others.filter(other => other.top() < piece.bottom() and piece.top() < other.bottom())
  threads = List.filled_by(piece.shape.width(), i => piece.left() + i)
  threads.count(x => {
    level.any(other => other.left() <= x < other.right() and come_within(piece, other, x, -1))
  })
}

// Whether sliding would bring the fragment to a looser place. `step` is 1 for down, and -1 for up.
fn can_ease(cutout: Cutout, pose: Pose, step: Int, others: [Piece]) -> Bool {
  proved require (step == 1 or step == -1) and is_clear(cutout.at(pose), others)
  claim result == any y: Coordinate {
    (if step == 1 { y > pose.y } else { y < pose.y }) and eases_to(cutout, pose, y, others)
  }

  start = (squeeze(cutout.at(pose), others), pose.y)
  var next = Pose { ..pose, y: pose.y + step }
  while lies_clear(cutout.at(next), others) {
    invariant if step == 1 { next.y > pose.y } else { next.y < pose.y }
    invariant every y: Coordinate {
      if pose.y < y < next.y or next.y < y < pose.y {
        is_clear(cutout.at(Pose { ..pose, y }), others)
          and not is_looser(cutout.at(Pose { ..pose, y }), cutout.at(pose), others)
      }
    }

    if (squeeze(cutout.at(next), others), next.y) < start { return true }
    next.y += step
  }

  false
}

fn touch(a: Piece, b: Piece) -> Bool {
  claim result == are_touching(a, b)

  if a.bottom() < b.top() or b.bottom() < a.top() { return false }
  (first, end) = shared_columns(a, b)
  for x in first..end {
    if come_within(a, b, x, 0) { return true }
  }

  false
}

// A loom end rests level with that end of the layout. So does a piece that has nothing above or
// below it to rest on, or that reaches the layout's loom end before the cloth that it's sliding to.
fn is_level(piece: Piece, others: [Piece], extent: Extent) -> Bool {
  claim result == lies_level(piece, others, extent)

  (is_at_top, is_at_bottom) = (piece.top() == extent.top, piece.bottom() == extent.bottom)
  if not (is_at_top or is_at_bottom) { return false }

  has_cloth_above = others.any(other => overhangs(other, piece))
  has_cloth_below = others.any(other => overhangs(piece, other))
  is_clear = not (has_cloth_above or has_cloth_below)
  (ours, theirs) = (piece.shape.edges, finished_sides(others))
  if is_at_top and (ours.top or is_clear or (theirs.top and has_cloth_above)) { return true }
  is_at_bottom
    and (ours.bottom
      or (is_clear and piece.top() < extent.top)
      or (theirs.bottom and has_cloth_below))
}

fn overhangs(upper: Piece, lower: Piece) -> Bool {
  claim result == has_a_cell_above(upper, lower)

  (first, end) = shared_columns(upper, lower)
  drop = lower.top() - upper.top()
  for x in first..end {
    (uppers, lowers) = (upper.column(x).runs[..], lower.column(x).runs[..])
    prove every run in uppers { covers(upper, x, upper.top() + run.top) }
    prove every run in lowers { covers(lower, x, lower.top() + run.bottom - 1) }
    if uppers.any(above => lowers.any(below => above.top < below.bottom - 1 + drop)) { return true }
  }

  false
}

pub fn stands_alone(piece: Piece, others: [Piece]) -> Bool {
  others.all(other => other.right() <= piece.left() or piece.right() <= other.left())
}
