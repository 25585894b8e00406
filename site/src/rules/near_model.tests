// A slow model of near matches and their offers, which lists each piece's stripes and tries every
// place.
import random

import ./certainty { judge }
import ./extent { extent_of }
import ./layout { breaks_no_rule, without }
import ./near_matching { nearly_matches_elsewhere }
import ./piece { Cutout, Piece, Pose }
import ./resting { can_rest }
import ./shape { Edges }
import ./sketches { laid }
import ./stripes { Dye }
import ./survey { Entry, Survey }
import ./torn { random_study }
import ./trial { Trial, lift }

// Each stripe's color and first column, between two columns of the table.
fn stripes_between(piece: Piece, first: Int, end: Int) -> List<(Dye, Int)> {
  var stripes = List<(Dye, Int)>()
  for x in first..end {
    dye = piece.column(x).dye
    if stripes.last()?.0 != dye { stripes.push((dye, x)) }
  }

  stripes
}

fn have_alike_stripes(a: Piece, b: Piece) -> Bool {
  (first, end) = (max(a.left(), b.left()), min(a.right(), b.right()))

  // Where one piece stops, the other may be read a thread further, or a thread less far.
  slack = [(0, 0), (0, -1), (0, 1), (-1, 0), (1, 0)]
  starts = slack
    .map(((i, j)) => (first + i, first + j))
    .filter(((x, y)) => min(x - a.left(), y - b.left()) == 0)
  ends = slack
    .map(((i, j)) => (end + i, end + j))
    .filter(((x, y)) => min(a.right() - x, b.right() - y) == 0)

  for (from_a, from_b) in starts {
    for (to_a, to_b) in ends {
      (ours, theirs) = (stripes_between(a, from_a, to_a), stripes_between(b, from_b, to_b))
      if ours.is_empty() or ours.map(it => it.0) != theirs.map(it => it.0) { continue }
      if List.filled_by(ours.size, i => (ours[i].1 - theirs[i].1).abs()).all(gap => gap <= 1) {
        return true
      }
    }
  }

  false
}

fn changes(piece: Piece) -> List<(Dye, Dye, Int)> {
  stripes = stripes_between(piece, piece.left(), piece.right())
  List.filled_by(stripes.size - 1, i => (stripes[i].0, stripes[i + 1].0, stripes[i + 1].1))
}

fn share_a_change(a: Piece, b: Piece) -> Bool {
  changes(a).any(ours => {
    changes(b).any(it => it.0 == ours.0 and it.1 == ours.1 and (it.2 - ours.2).abs() <= 1)
  })
}

fn cells(piece: Piece) -> List<(Int, Int)> {
  var found = List<(Int, Int)>()
  for i, column in piece.shape.columns {
    for run in column.runs {
      for y in run.top..run.bottom { found.push((piece.left() + i, piece.top() + y)) }
    }
  }

  found
}

fn runs_into(piece: Piece, other: Piece) -> Bool {
  (edges, theirs) = (other.shape.edges, cells(other))
  cells(piece).any(((x, y)) => {
    theirs.has((x, y))
      or (edges.left and x < other.left())
      or (edges.right and x >= other.right())
      or (edges.top and y < other.top())
      or (edges.bottom and y >= other.bottom())
  })
}

fn model_has_near_match(piece: Piece, pieces: [Piece]) -> Bool {
  (cutout, others) = (piece.lifted(), without(pieces, piece.id))
  for is_turned in [false, true] {
    for x in -45..=45 {
      if is_turned == piece.pose.is_turned and (x - piece.left()).abs() <= 1 { continue }
      moved = cutout.at(Pose { x, is_turned })
      sharers =
        others.filter(other => other.left() < moved.right() and moved.left() < other.right())
      if not sharers.any(other => share_a_change(moved, other)) { continue }
      if not sharers.all(other => have_alike_stripes(moved, other)) { continue }
      for y in -12..=18 {
        ours = cutout.at(Pose { x, y, is_turned })
        if not others.any(other => runs_into(ours, other) or runs_into(other, ours)) { return true }
      }
    }
  }

  false
}

fn model_difference(piece: Piece, others: [Piece]) -> Int {
  var threads = Set<Int>()
  for other in others {
    for x in max(piece.left(), other.left())..min(piece.right(), other.right()) {
      if piece.column(x).dye != other.column(x).dye { threads.add(x) }
    }
  }

  threads.size
}

// Coming to rest is the same as for an exact position, which model.tests checks.
fn rests(cutout: Cutout, pose: Pose, others: [Piece]) -> Bool {
  extent_of(others) is some(extent) and can_rest(Trial { cutout, others }, pose, extent)
}

fn model_near_positions(cutout: Cutout, others: [Piece]) -> List<Pose> {
  var found = List<Pose>()
  for is_turned in [false, true] {
    for x in -90..=90 {
      moved = cutout.at(Pose { x, is_turned })
      sharers =
        others.filter(other => other.left() < moved.right() and moved.left() < other.right())
      if not sharers.any(other => share_a_change(moved, other)) { continue }
      if not sharers.all(other => have_alike_stripes(moved, other)) { continue }
      if model_difference(moved, others) == 0 { continue }
      column = List.filled_by(81, i => Pose { x, y: i - 40, is_turned })
      found += column.filter(pose => rests(cutout, pose, others))
    }
  }

  found
}

// Each near position that's offered, with its difference.
fn model_near_offers(entry: Entry, others: [Piece]) -> List<(Pose, Int)> {
  (cutout, here) = (entry.cutout, entry.placed?.piece.pose)
  var poses = entry.offers.filter(it => it.difference == 0).map(it => it.piece.pose)
  poses += model_near_positions(cutout, others)
  if here is some(pose) and not poses.has(pose) and rests(cutout, pose, others) {
    if model_difference(cutout.at(pose), others) > 0 { poses.push(pose) }
  }

  all = poses.map(pose => (pose, model_difference(cutout.at(pose), others)))
  all.filter(((pose, ours)) => {
    is_left_out = all.any(((other, theirs)) => {
      other.is_turned == pose.is_turned
        and (other.x - pose.x).abs() == 1
        and (other == here or theirs < ours or (theirs == ours and other.x < pose.x))
    })

    ours > 0 and (pose == here or not is_left_out)
  })
}

// Two or three strips of a cloth, one under another. Its colors come round at uneven widths.
fn uneven_strips(seed: u64) -> List<Piece> {
  var dice = random.new(seed), row = ""
  colors = ["RGI", "RGIC", "RGIG", "RG"][dice.below(4)]
  var stripe = 0
  while row.size < 18 {
    for _ in 0..=dice.below(4) { row.push(colors[stripe % colors.size]) }
    stripe += 1
  }

  var strips = List<Piece>()
  count = 2 + dice.below(2)
  for y in 0..count {
    first = dice.below(3) * dice.below(5)
    end = min(first + 6 + dice.below(14), row.size)
    edges = Edges {
      left: first == 0 and dice.below(3) == 0,
      right: end == row.size and dice.below(3) == 0,
      top: y == 0,
      bottom: y == count - 1 and dice.below(2) == 0,
    }

    strips.push(laid([row[first..end]], first, y, edges: edges, id: u32(y)))
  }

  strips
}

test "where a piece is firm, neither it nor the reference has a near match" (seed: u64) {
  pieces = uneven_strips(seed)
  judged = judge(pieces, [])
  sure = judged.filter(it => it.standing is not :guess(_)).map(it => it.piece)
  if sure.size == 1 { return }
  for piece in sure {
    expect not model_has_near_match(piece, pieces) and not model_has_near_match(piece, sure)
  }
}

test "a piece has a near match just where the model says so" (seed: u64) {
  pieces = if each(false, true) { uneven_strips(seed) } else { random_study(seed).layout().pieces }
  for piece in pieces {
    expect lift(piece, pieces).map(nearly_matches_elsewhere) == model_has_near_match(piece, pieces)
  }
}

test "two pieces may lie together just where the model says that their stripes are alike" (
  seed: u64,
) {
  pieces = random_study(seed, is_uneven: true).layout().pieces
  for a in pieces {
    for b in pieces {
      for x in a.left() - b.shape.width() + 1..a.right() {
        moved = b.lifted().at(Pose { ..b.pose, x })
        is_clear = not runs_into(a, moved) and not runs_into(moved, a)
        expect breaks_no_rule(moved, [a]) == (is_clear and have_alike_stripes(a, moved))
      }
    }
  }
}

test "the near offers and their differences are just those of the model" (seed: u64) {
  survey = Survey(random_study(seed, is_uneven: each(false, true)))
  for entry in survey.entries {
    if entry.placed?.standing == :reference { continue }
    others = without(survey.pieces, entry.id)
    near = entry.offers.filter(it => it.difference > 0).map(it => (it.piece.pose, it.difference))
    expected = model_near_offers(entry, others)
    expect near.size == expected.size and expected.all(offer => near.has(offer))

    // Leaving out never leaves a fragment with nowhere to go.
    expect not entry.offers.is_empty() or model_near_positions(entry.cutout, others).is_empty()
  }
}

test "the uneven studies often have near offers, and firm pieces that a guess differs from" {
  surveys = List.filled_by(200, seed => Survey(random_study(u64(seed), is_uneven: true)))
  entries = surveys.flat_map(survey => survey.entries)
  near = entries.filter(entry => entry.offers.any(offer => offer.difference > 0))
  expect near.size >= 100 and near.count(entry => entry.placed?.standing == :firm) >= 5
}

test "the uneven strips often have a firm piece" {
  tables = List.filled_by(200, seed => judge(uneven_strips(u64(seed)), []))
  expect tables.count(judged => judged.any(it => it.standing == :firm)) >= 20
}
