// Whether a fragment could lie elsewhere, if a stripe had shrunk or stretched. Such a place is
// never offered, and only counts against certainty.
import ./extent { Extent, extent_of, holds_all }
import ./near_rule {
  are_alike, have_a_change_in_common, have_nearly_the_same_colors, is_clear, is_near_match,
  is_nearly_borne_out, pair_off,
}
import ./piece { Cloth, Piece, Pose, are_clear, shared_columns }
import ./proofs/sliding { has_room, is_clear_nearby }

// How many cells out a change of color may be.
const slack = 1

pub fn nearly_matches_elsewhere(cloth: Cloth, here: Pose, others: [Piece]) -> Bool {
  claim result == any pose: Pose { is_near_match(cloth, here, pose, others) }

  extent = extent_of(others) else return false
  nearly_matches_one_way_up(cloth, here, false, others, extent)
    or nearly_matches_one_way_up(cloth, here, true, others, extent)
}

fn nearly_matches_one_way_up(
  cloth: Cloth,
  here: Pose,
  is_turned: Bool,
  others: [Piece],
  extent: Extent,
) -> Bool {
  proved require holds_all(extent, others) and not others.is_empty()
  claim result == any pose: Pose {
    pose.is_turned == is_turned and is_near_match(cloth, here, pose, others)
  }

  for x in extent.left - cloth.at(Pose { is_turned }).shape.width()..extent.right {
    invariant every pose: Pose {
      not (pose.x < x and pose.is_turned == is_turned and is_near_match(cloth, here, pose, others))
    }

    if is_turned == here.is_turned and (x - here.x).abs() <= slack { continue }
    start = Pose { x, is_turned }
    if nearly_lines_up(cloth.at(start), others) and finds_room(cloth, start, others, extent) {
      return true
    }
  }

  false
}

// Whether the fragment can lie anywhere along the warp from `start`.
fn finds_room(cloth: Cloth, start: Pose, others: [Piece], extent: Extent) -> Bool {
  proved require holds_all(extent, others) and not others.is_empty()
  require has_room(extent, cloth.at(start).shape.length)
  claim result == any pose: Pose {
    pose.x == start.x and pose.is_turned == start.is_turned and is_clear(cloth.at(pose), others)
  }

  first = extent.top - cloth.at(start).shape.length
  for y in first..extent.bottom + 1 {
    invariant every pose: Pose {
      not (first <= pose.y < y
        and pose.x == start.x
        and pose.is_turned == start.is_turned
        and is_clear(cloth.at(pose), others))
    }

    if lies_clear(cloth.at(Pose { ..start, y }), others) { return true }
  }

  prove every pose: Pose {
    if pose.x == start.x and pose.is_turned == start.is_turned {
      not is_clear(cloth.at(pose), others)
    }
  } by {
    is_clear_nearby(cloth, pose, others, extent)
  }

  false
}

fn lies_clear(piece: Piece, others: [Piece]) -> Bool {
  claim result == is_clear(piece, others)

  others.all(other => are_clear(piece, other))
}

fn nearly_lines_up(piece: Piece, others: [Piece]) -> Bool {
  claim result == is_nearly_borne_out(piece, others)

  others.all(other => stripes_nearly_agree(piece, other))
    and others.any(other => share_a_change(piece, other))
}

fn share_a_change(a: Piece, b: Piece) -> Bool {
  claim result == have_a_change_in_common(a, b)

  for x in a.left() + 1..a.right() {
    if not changes_at(a, x) { continue }
    for y in x - slack..=x + slack {
      if are_partners(a, b, x - 1, y - 1) and are_partners(a, b, x, y) { return true }
    }
  }

  false
}

fn stripes_nearly_agree(a: Piece, b: Piece) -> Bool {
  claim result == have_nearly_the_same_colors(a, b)

  (first, end) = shared_columns(a, b)
  if first == end { return true }
  for shift in -slack..=slack {
    if run_together(a, b, a.left(), a.left() + shift) { return true }
    if run_together(a, b, b.left() + shift, b.left()) { return true }
  }

  false
}

// Walks across both pieces until one of them ends. At a change of color, each waits for the other.
fn run_together(a: Piece, b: Piece, from_a: Int, from_b: Int) -> Bool {
  claim result == pair_off(a, b, from_a, from_b)

  var (x, y) = (from_a, from_b)
  while are_partners(a, b, x, y) {
    invariant pair_off(a, b, x, y) == pair_off(a, b, from_a, from_b)

    if x + 1 == a.right() or y + 1 == b.right() { return true }
    (x, y) = match (changes_at(a, x + 1), changes_at(b, y + 1)) {
      (true, false) => (x, y + 1)
      (false, true) => (x + 1, y)
      else => (x + 1, y + 1)
    }
  }

  false
}

fn changes_at(piece: Piece, x: Int) -> Bool { piece.column(x - 1).dye != piece.column(x).dye }

fn are_partners(a: Piece, b: Piece, x: Int, y: Int) -> Bool {
  claim result == are_alike(a, b, x, y)

  are_inside = a.left() <= x < a.right() and b.left() <= y < b.right()
  are_inside and (x - y).abs() <= slack and a.column(x).dye == b.column(y).dye
}
