// What counts as a matching position, a cell at a time. It calls none of the code in matching.stet
// or resting.stet, which is proved to agree with it, so a slip there can't change both.
import ./extent { Extent, extent_of }
import ./layout { are_one_cloth, keep_the_rules }
import ./near_rule { is_clear }
import ./piece { Coordinate, Cutout, Piece, Pose, covers, have_cells_within, have_same_colors }
import ./trial { Trial }
import ./weave { Repeat, follows }

// Every match is listed once, and nothing else is.
pub spec fn are_the_matches(poses: [Pose], trial: Trial, repeat: Repeat?) -> Bool {
  opaque

  poses.all_distinct(pose => pose)
    and has_every_match(poses, trial, repeat)
    and every pose in poses { is_match(trial, pose, repeat) }
}

pub spec fn are_the_matches_by_either(
  poses: [Pose],
  trial: Trial,
  one: Repeat?,
  another: Repeat?,
) -> Bool {
  opaque

  poses.all_distinct(pose => pose)
    and has_every_match(poses, trial, one)
    and has_every_match(poses, trial, another)
    and every pose in poses { is_match(trial, pose, one) or is_match(trial, pose, another) }
}

// No alternative is lost by listing only resting places, since wherever else the fragment could lie
// is one of these, slid along the warp.
pub spec fn has_every_match(poses: [Pose], trial: Trial, repeat: Repeat?) -> Bool {
  opaque

  loses_nothing = every pose: Pose {
    if is_possible(trial.cutout, pose, trial.others, repeat) {
      any rest in poses { slides_freely(trial.cutout, pose, rest, trial.others) }
    }
  }

  (every pose: Pose { poses.has(pose) or not is_match(trial, pose, repeat) })
    and (loses_nothing or not are_one_cloth(trial.others))
}

pub proof fn matches_can_be_added_to(poses: [Pose], more: [Pose], trial: Trial, repeat: Repeat?) {
  require are_the_matches(poses, trial, repeat)
  claim if poses.all(pose => more.has(pose)) { has_every_match(more, trial, repeat) }
}

pub proof fn matches_can_be_merged(
  poses: [Pose],
  more: [Pose],
  both: [Pose],
  trial: Trial,
  one: Repeat?,
  another: Repeat?,
) {
  require are_the_matches(poses, trial, one) and are_the_matches(more, trial, another)
  require both.all_distinct(pose => pose)
    and every pose: Pose { both.has(pose) == (poses.has(pose) or more.has(pose)) }
  claim are_the_matches_by_either(both, trial, one, another)
}

pub spec fn is_match(trial: Trial, pose: Pose, repeat: Repeat?) -> Bool {
  extent_of(trial.others) is some(extent) and is_match_within(trial, pose, extent, repeat)
}

// The stripes match and no rule is broken, whether or not the fragment has come to rest.
pub spec fn is_possible(cutout: Cutout, pose: Pose, others: [Piece], repeat: Repeat?) -> Bool {
  extent_of(others) is some(extent)
    and is_borne_out(cutout.at(Pose { ..pose, y: 0 }), others, extent, repeat)
    and is_clear(cutout.at(pose), others)
}

// Nothing is in the way of sliding the fragment along the warp from one pose to the other.
pub spec fn slides_freely(cutout: Cutout, from: Pose, to: Pose, others: [Piece]) -> Bool {
  from.x == to.x
    and from.is_turned == to.is_turned
    and every y in min(from.y, to.y)..=max(from.y, to.y) {
      is_clear(cutout.at(Pose { ..from, y }), others)
    }
}

// The stripes are the same all along the warp, so they're compared at row 0.
pub spec fn is_match_within(trial: Trial, pose: Pose, extent: Extent, repeat: Repeat?) -> Bool {
  is_borne_out(trial.at(Pose { ..pose, y: 0 }), trial.others, extent, repeat)
    and is_at_rest(trial, pose, extent)
}

pub spec fn is_borne_out(piece: Piece, others: [Piece], extent: Extent, repeat: Repeat?) -> Bool {
  opaque

  is_in_next_round = repeat is some(pattern)
    and follows(piece, pattern)
    and piece.left() < extent.right + pattern.period()
    and piece.right() > extent.left - pattern.period()

  (every other in others { have_same_colors(piece, other) })
    and (is_in_next_round or any other in others { have_a_sequence_in_common(piece, other) })
}

pub spec fn have_a_sequence_in_common(a: Piece, b: Piece) -> Bool {
  share_a_change = any i in 1..a.shape.columns.size {
    b.left() < a.left() + i < b.right() and a.shape.columns[i - 1].dye != a.shape.columns[i].dye
  }

  share_5_cm = min(a.right(), b.right()) - max(a.left(), b.left()) >= 10
  share_a_change or share_5_cm or (share_a_column(a, b) and (is_plain(a) or is_plain(b)))
}

spec fn is_plain(piece: Piece) -> Bool {
  every column in piece.shape.columns { column.dye == piece.shape.columns[0].dye }
}

spec fn share_a_column(a: Piece, b: Piece) -> Bool { a.left() < b.right() and b.left() < a.right() }

pub spec fn is_free(piece: Piece, others: [Piece]) -> Bool {
  opaque

  every other in others { keep_the_rules(piece, other) }
}

// A placed piece that's squeezed rests where it lies, and 5 mm along the warp is the same place.
pub spec fn is_at_rest(trial: Trial, pose: Pose, extent: Extent) -> Bool {
  opaque

  if trial.here is some(here)
      and here.x == pose.x
      and here.is_turned == pose.is_turned
      and -1 <= here.y - pose.y <= 1
      and is_clear(trial.at(here), trial.others)
      and squeezed_threads(trial.at(here), trial.others) > 0 {
    return pose == here
  }

  stops_at(trial.cutout, pose, trial.others, extent)
}

// Fray needs no room, but it's given as much as there is.
pub spec fn stops_at(cutout: Cutout, pose: Pose, others: [Piece], extent: Extent) -> Bool {
  opaque

  piece = cutout.at(pose)
  is_clear(piece, others)
    and if squeezed_threads(piece, others) > 0 {
      every y: Coordinate { not eases_to(cutout, pose, y, others) }
    } else {
      lies_level(piece, others, extent) or any other in others { are_touching(piece, other) }
    }
}

// How many of the piece's threads have a cell that another piece has too.
pub spec fn squeezed_threads(piece: Piece, others: [Piece]) -> Int {
  opaque

  claim result >= 0
  claim (result == 0) == every other in others {
    every x: Int { not have_cells_within(piece, other, x, -1) }
  }

  threads = range_list(piece.left(), piece.right())
  prove every x: Int {
    if is_squeezed_at(piece, others, x) { threads.get(x - piece.left()) == x and threads.has(x) }
  }

  threads.count(x => is_squeezed_at(piece, others, x))
}

pub spec fn is_squeezed_at(piece: Piece, others: [Piece], x: Int) -> Bool {
  any other in others { have_cells_within(piece, other, x, -1) }
}

pub spec fn eases_to(cutout: Cutout, pose: Pose, y: Coordinate, others: [Piece]) -> Bool {
  slides_freely(cutout, pose, Pose { ..pose, y }, others)
    and is_looser(cutout.at(Pose { ..pose, y }), cutout.at(pose), others)
}

// A tie goes to the one that's higher up.
pub spec fn is_looser(rival: Piece, piece: Piece, others: [Piece]) -> Bool {
  (theirs, ours) = (squeezed_threads(rival, others), squeezed_threads(piece, others))
  theirs < ours or (theirs == ours and rival.top() < piece.top())
}

pub spec fn are_touching(a: Piece, b: Piece) -> Bool {
  any x: Int { have_cells_within(a, b, x, 0) }
}

pub spec fn has_a_cell_above(upper: Piece, lower: Piece) -> Bool {
  any x: Int {
    any above: Int {
      any below: Int {
        covers(upper, x, above) and covers(lower, x, below) and above < below
      }
    }
  }
}

pub spec fn lies_level(piece: Piece, others: [Piece], extent: Extent) -> Bool {
  (is_at_top, is_at_bottom) = (piece.top() == extent.top, piece.bottom() == extent.bottom)
  has_cloth_above = any other in others { has_a_cell_above(other, piece) }
  has_cloth_below = any other in others { has_a_cell_above(piece, other) }

  is_on_its_own_loom_end =
    (is_at_top and piece.shape.edges.top) or (is_at_bottom and piece.shape.edges.bottom)
  is_stopped_by_a_loom_end = (is_at_top
      and has_cloth_above
      and any other in others { other.shape.edges.top })
    or (is_at_bottom and has_cloth_below and any other in others { other.shape.edges.bottom })

  // With nothing to slide to, it lies level with the top, or with either end if it's the longer.
  is_alongside = not (has_cloth_above or has_cloth_below)
    and (is_at_top or (is_at_bottom and piece.shape.length > extent.bottom - extent.top))

  is_on_its_own_loom_end or is_stopped_by_a_loom_end or is_alongside
}
