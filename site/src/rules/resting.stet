// Where a fragment comes to rest. Stripes say nothing about how far along the cloth it lay, so it's
// slid along the warp until something stops it.
import ./extent { Extent, finished_sides, holds_all }
import ./layout { lies_clear }
import ./match_rule {
  eases_to, has_a_cell_above, is_at_rest, is_looser, lies_level, squeezed_threads, stops_at,
}
import ./near_rule { is_clear }
import ./piece {
  Coordinate, Cutout, Piece, Pose, are_clear, come_within, come_within_anywhere, covers,
  shared_columns,
}
import ./trial { Trial }

// Each place where the fragment can rest, in the same columns and the same way up as at `start`.
pub fn slide_along_warp(trial: Trial, start: Pose, extent: Extent) -> List<Pose> {
  proved require holds_all(extent, trial.others) and not trial.others.is_empty()
  claim every pose: Pose {
    result.has(pose)
      == (pose.x == start.x
        and pose.is_turned == start.is_turned
        and is_at_rest(trial, pose, extent))
  }

  claim result.all_distinct(pose => pose)

  var poses = List<Pose>(), obstacle: Size = 0
  for y in extent.top - trial.at(start).shape.length..extent.bottom + 1 {
    invariant every pose: Pose {
      poses.has(pose)
        == (pose.y < y
          and pose.x == start.x
          and pose.is_turned == start.is_turned
          and is_at_rest(trial, pose, extent))
    }

    // What was in the way at the last row usually still is.
    piece = trial.at(Pose { ..start, y })
    if not are_clear(piece, trial.others[obstacle]) { continue }
    match trial.others.find_where(other => not are_clear(piece, other)) {
      some(i) => obstacle = i
      none => if can_rest(trial, piece.pose, extent) { poses.push(piece.pose) }
    }
  }

  poses
}

pub fn can_rest(trial: Trial, pose: Pose, extent: Extent) -> Bool {
  claim result == is_at_rest(trial, pose, extent)

  // Otherwise a piece that was squeezed in later would set its neighbors adrift.
  if trial.here is some(here)
      and Pose { ..here, y: pose.y } == pose
      and (here.y - pose.y).abs() <= 1 {
    placed = trial.at(here)
    if lies_clear(placed, trial.others) and squeeze(placed, trial.others) > 0 {
      return pose == here
    }
  }

  stops(trial.cutout, pose, trial.others, extent)
}

fn stops(cutout: Cutout, pose: Pose, others: [Piece], extent: Extent) -> Bool {
  claim result == stops_at(cutout, pose, others, extent)

  piece = cutout.at(pose)
  is_touching = others.any(other => come_within_anywhere(piece, other, 0))
  is_stopped = is_touching or is_level(piece, others, extent)
  if not (is_stopped and lies_clear(piece, others)) { return false }
  squeeze(piece, others) == 0
    or not (can_ease(cutout, pose, -1, others) or can_ease(cutout, pose, 1, others))
}

// How many of the piece's threads have a cell that another piece has too.
pub fn squeeze(piece: Piece, others: [Piece]) -> Int {
  claim result == squeezed_threads(piece, others)

  level = others.filter(other => other.top() < piece.bottom() and piece.top() < other.bottom())
  threads = List.filled_by(piece.shape.width(), i => piece.left() + i)
  threads.count(x => {
    level.any(other => other.left() <= x < other.right() and come_within(piece, other, x, -1))
  })
}

// Whether sliding would bring the fragment to a looser place. `step` is 1 for down, and -1 for up.
fn can_ease(cutout: Cutout, pose: Pose, step: Int, others: [Piece]) -> Bool {
  proved require (step == 1 or step == -1) and is_clear(cutout.at(pose), others)
  claim result == any y: Coordinate {
    (if step == 1 { y > pose.y } else { y < pose.y }) and eases_to(cutout, pose, y, others)
  }

  start = (squeeze(cutout.at(pose), others), pose.y)
  var next = Pose { ..pose, y: pose.y + step }
  while lies_clear(cutout.at(next), others) {
    invariant if step == 1 { next.y > pose.y } else { next.y < pose.y }
    invariant every y: Coordinate {
      if pose.y < y < next.y or next.y < y < pose.y {
        is_clear(cutout.at(Pose { ..pose, y }), others)
          and not is_looser(cutout.at(Pose { ..pose, y }), cutout.at(pose), others)
      }
    }

    if (squeeze(cutout.at(next), others), next.y) < start { return true }
    next.y += step
  }

  false
}

// A loom end rests level with that end of the layout. So does a piece that has nothing above or
// below it to rest on, or that reaches the layout's loom end before the cloth that it's sliding to.
fn is_level(piece: Piece, others: [Piece], extent: Extent) -> Bool {
  claim result == lies_level(piece, others, extent)

  (is_at_top, is_at_bottom) = (piece.top() == extent.top, piece.bottom() == extent.bottom)
  if not (is_at_top or is_at_bottom) { return false }

  has_cloth_above = others.any(other => overhangs(other, piece))
  has_cloth_below = others.any(other => overhangs(piece, other))
  is_alongside = not (has_cloth_above or has_cloth_below)
  (ours, theirs) = (piece.shape.edges, finished_sides(others))
  if is_at_top and (ours.top or is_alongside or (theirs.top and has_cloth_above)) { return true }
  is_at_bottom
    and (ours.bottom
      or (is_alongside and piece.top() < extent.top)
      or (theirs.bottom and has_cloth_below))
}

fn overhangs(upper: Piece, lower: Piece) -> Bool {
  claim result == has_a_cell_above(upper, lower)

  (first, end) = shared_columns(upper, lower)
  drop = lower.top() - upper.top()
  for x in first..end {
    (uppers, lowers) = (upper.column(x).runs[..], lower.column(x).runs[..])
    prove every run in uppers { covers(upper, x, upper.top() + run.top) }
    prove every run in lowers { covers(lower, x, lower.top() + run.bottom - 1) }
    if uppers.any(above => lowers.any(below => above.top < below.bottom - 1 + drop)) { return true }
  }

  false
}
