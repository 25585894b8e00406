// The proof that a fragment which is free to lie somewhere can always slide from there to a rest.
import ../extent { Extent, holds_all, is_tight }
import ../layout { are_one_cloth }
import ../match_rule {
  are_touching, eases_to, has_a_cell_above, is_at_rest, lies_level, slides_freely, squeezed_threads,
  stops_at,
}
import ../near_rule { is_clear }
import ../piece {
  Coordinate, Cutout, Piece, Pose, covers, has_no_cell_beyond, have_cells_within, keep_clear,
  reaches_each_side, share_only_fray,
}
import ../trial { Trial }

spec fn is_table(others: [Piece], extent: Extent) -> Bool {
  are_one_cloth(others) and holds_all(extent, others) and is_tight(extent, others)
}

// Every row at which a piece of this length could touch the layout is a Coordinate.
pub fn has_room(extent: Extent, length: Int) -> Bool {
  -1_000_000 <= extent.top - length and extent.bottom <= 1_000_000
}

pub spec fn can_slide_to_rest(trial: Trial, pose: Pose, extent: Extent) -> Bool {
  any rest: Pose {
    is_at_rest(trial, rest, extent) and slides_freely(trial.cutout, pose, rest, trial.others)
  }
}

pub proof fn comes_to_rest(trial: Trial, pose: Pose, extent: Extent) {
  require is_table(trial.others, extent) and has_room(extent, trial.at(pose).shape.length)
  require is_clear(trial.at(pose), trial.others)
  claim can_slide_to_rest(trial, pose, extent)

  comes_to_a_stop(trial.cutout, pose, trial.others, extent)
  prove every stop: Pose {
    if stops_at(trial.cutout, stop, trial.others, extent)
        and slides_freely(trial.cutout, pose, stop, trial.others) {
      can_slide_to_rest(trial, pose, extent)
    }
  } by {
    if trial.here is some(here) and not is_at_rest(trial, stop, extent) {
      prove is_at_rest(trial, here, extent)
        and slides_freely(trial.cutout, pose, here, trial.others)
    }
  }
}

spec fn can_slide_to_a_stop(cutout: Cutout, pose: Pose, others: [Piece], extent: Extent) -> Bool {
  any stop: Pose {
    stops_at(cutout, stop, others, extent) and slides_freely(cutout, pose, stop, others)
  }
}

// A squeezed fragment slides to a looser place, until it has room or there's none looser.
proof fn comes_to_a_stop(cutout: Cutout, pose: Pose, others: [Piece], extent: Extent) {
  require is_table(others, extent) and has_room(extent, cutout.at(pose).shape.length)
  require is_clear(cutout.at(pose), others)
  decreases (squeezed_threads(cutout.at(pose), others), 1_000_000 + pose.y)
  claim can_slide_to_a_stop(cutout, pose, others, extent)

  piece = cutout.at(pose)
  if squeezed_threads(piece, others) > 0 {
    prove slides_freely(cutout, pose, pose, others)
    prove every y: Coordinate {
      if eases_to(cutout, pose, y, others) { can_slide_to_a_stop(cutout, pose, others, extent) }
    } by {
      comes_to_a_stop(cutout, Pose { ..pose, y }, others, extent)
    }
  } else if others.first_where(other => has_a_cell_above(other, piece)) is some(goal) {
    slides_toward(cutout, pose, goal, -1, others, extent)
  } else if others.first_where(other => has_a_cell_above(piece, other)) is some(goal) {
    slides_toward(cutout, pose, goal, 1, others, extent)
  } else {
    slides_level(cutout, pose, others, extent)
  }
}

// A fragment that's clear of the layout far above or below it is still clear just above or below
// it.
pub proof fn is_clear_nearby(cutout: Cutout, pose: Pose, others: [Piece], extent: Extent) {
  require holds_all(extent, others)
    and not others.is_empty()
    and has_room(extent, cutout.at(pose).shape.length)

  spec y = min(max(pose.y, extent.top - cutout.at(pose).shape.length), extent.bottom)
  claim if is_clear(cutout.at(pose), others) { is_clear(cutout.at(Pose { ..pose, y }), others) }

  (piece, moved) = (cutout.at(pose), cutout.at(Pose { ..pose, y }))
  prove every other in others {
    if y != pose.y and keep_clear(piece, other) { keep_clear(moved, other) }
  } by {
    edges_go_by_boxes(piece, other)
  }
}

// `step` is 1 for down the table, and -1 for up.
spec fn lies_ahead(goal: Piece, piece: Piece, step: Int) -> Bool {
  (step == 1 and has_a_cell_above(piece, goal)) or (step == -1 and has_a_cell_above(goal, piece))
}

proof fn slides_toward(
  cutout: Cutout,
  pose: Pose,
  goal: Piece,
  step: Int,
  others: [Piece],
  extent: Extent,
) {
  require is_table(others, extent) and has_room(extent, cutout.at(pose).shape.length)
  require is_clear(cutout.at(pose), others)
    and squeezed_threads(cutout.at(pose), others) == 0
    and others.has(goal)
    and lies_ahead(goal, cutout.at(pose), step)
  decreases 1_000_000 - if step == 1 { pose.y } else { -pose.y }
  claim can_slide_to_a_stop(cutout, pose, others, extent)

  if not stops_at(cutout, pose, others, extent) {
    next = Pose { ..pose, y: pose.y + step }
    moves_one_cell(cutout.at(pose), cutout.at(next), goal, step, others, extent)
    slides_toward(cutout, next, goal, step, others, extent)
  }
}

spec fn is_moved(piece: Piece, moved: Piece, down: Int) -> Bool {
  identical(moved.shape, piece.shape)
    and moved.pose.x == piece.pose.x
    and moved.pose.y == piece.pose.y + down
}

proof fn moves_one_cell(
  piece: Piece,
  moved: Piece,
  goal: Piece,
  step: Int,
  others: [Piece],
  extent: Extent,
) {
  require is_table(others, extent) and others.has(goal) and lies_ahead(goal, piece, step)
  require is_moved(piece, moved, step)
    and is_clear(piece, others)
    and not lies_level(piece, others, extent)
    and every other in others { not are_touching(piece, other) }
  claim is_clear(moved, others) and lies_ahead(goal, moved, step)
  claim squeezed_threads(moved, others) == 0

  cells_move_too(piece, moved, step)
  loom_ends_bound_the_table(others, extent)
  prove every other in others { boxes_agree(piece, other) } by { edges_go_by_boxes(piece, other) }
  prove if piece.shape.edges.top { piece.top() < extent.top }
  prove if piece.shape.edges.bottom { piece.bottom() > extent.bottom }
  prove every other in others { keep_clear(moved, other) } by {
    prove keep_clear(piece, other) and not are_touching(piece, other)
    prove every x: Int { not have_cells_within(piece, other, x, 0) }
    prove share_only_fray(moved, other)
    edges_go_by_boxes(piece, other)
    edges_go_by_boxes(moved, other)
    prove boxes_agree(piece, other)
    prove boxes_agree(moved, other)
  }
}

proof fn slides_level(cutout: Cutout, pose: Pose, others: [Piece], extent: Extent) {
  require is_table(others, extent) and has_room(extent, cutout.at(pose).shape.length)
  require is_clear(cutout.at(pose), others)
  require every other in others { is_beside(cutout.at(pose), other) }
  claim can_slide_to_a_stop(cutout, pose, others, extent)

  piece = cutout.at(pose)
  (by_top, by_bottom) = (extent.top, extent.bottom - piece.shape.length)
  needs_the_bottom = if by_bottom < by_top {
    others.any(other => other.shape.edges.bottom)
  } else {
    piece.shape.edges.bottom
  }

  rest = Pose { ..pose, y: if needs_the_bottom { by_bottom } else { by_top } }

  loom_ends_bound_the_table(others, extent)
  prove every other in others { boxes_agree(piece, other) } by { edges_go_by_boxes(piece, other) }
  prove every y in min(pose.y, rest.y)..=max(pose.y, rest.y) {
    every other in others {
      keep_clear(cutout.at(Pose { ..pose, y }), other)
        and is_beside(cutout.at(Pose { ..pose, y }), other)
    }
  } by {
    passes_by(piece, cutout.at(Pose { ..pose, y }), y - pose.y, other)
  }

  prove stops_at(cutout, rest, others, extent)
  prove slides_freely(cutout, pose, rest, others)
}

spec fn is_beside(piece: Piece, other: Piece) -> Bool {
  not (has_a_cell_above(piece, other) or has_a_cell_above(other, piece))
    and every x: Int { not have_cells_within(piece, other, x, -1) }
}

proof fn passes_by(piece: Piece, moved: Piece, down: Int, other: Piece) {
  require is_moved(piece, moved, down) and keep_clear(piece, other) and is_beside(piece, other)
  claim is_beside(moved, other) and keep_clear(moved, other) == boxes_agree(moved, other)

  cells_move_too(piece, moved, down)
  edges_go_by_boxes(moved, other)
}

proof fn cells_move_too(piece: Piece, moved: Piece, down: Int) {
  require is_moved(piece, moved, down)
  claim every x: Int {
    every y: Int {
      if covers(piece, x, y) { covers(moved, x, y + down) }
    }
  }

  claim every x: Int {
    every y: Int {
      if covers(moved, x, y) { covers(piece, x, y - down) }
    }
  }
}

spec fn is_boxed_in(piece: Piece, edged: Piece) -> Bool {
  edges = edged.shape.edges
  (not edges.left or edged.left() <= piece.left())
    and (not edges.right or piece.right() <= edged.right())
    and (not edges.top or edged.top() <= piece.top())
    and (not edges.bottom or piece.bottom() <= edged.bottom())
}

spec fn boxes_agree(a: Piece, b: Piece) -> Bool { is_boxed_in(a, b) and is_boxed_in(b, a) }

proof fn edges_go_by_boxes(a: Piece, b: Piece) {
  claim has_no_cell_beyond(a, b) == is_boxed_in(a, b)
  claim has_no_cell_beyond(b, a) == is_boxed_in(b, a)

  reaches_each_side(a)
  reaches_each_side(b)
}

proof fn loom_ends_bound_the_table(others: [Piece], extent: Extent) {
  require is_table(others, extent)
  claim every other in others {
    if other.shape.edges.top { other.top() == extent.top }
  }

  claim every other in others {
    if other.shape.edges.bottom { other.bottom() == extent.bottom }
  }

  prove every a in others {
    every b in others { is_boxed_in(a, b) }
  } by {
    edges_go_by_boxes(a, b)
  }
}
