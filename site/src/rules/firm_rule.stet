// What it takes for a piece to be firm. It calls none of the code in alternatives.stet or
// firm_group.stet, which is proved to keep to it.
import ./match_rule { are_the_matches_by_either, has_every_match }
import ./near_rule { is_near_match }
import ./offer_rule { rests_and_differs }
import ./piece { Piece, Pose, have_same_colors }
import ./ticks { Tick, is_sound_join }
import ./trial { lift }
import ./weave { Repeat, find_repeat, without_borders }

// The rest of the table may show one repeat, and the whole of it another. Either could be the true
// one, so nobody is shown a repeat and then not shown a position that it gives.
pub spec fn are_alternatives(poses: [Pose], piece: Piece, pieces: [Piece]) -> Bool {
  opaque

  lift(piece, pieces) is some(trial)
    and are_the_matches_by_either(poses, trial, find_repeat(trial.others), find_repeat(pieces))
}

pub spec fn are_rests(rests: [Pose], piece: Piece, pieces: [Piece]) -> Bool {
  opaque

  lift(piece, pieces) is some(trial) and every pose: Pose {
    rests.has(pose)
      == (pose.x == piece.pose.x
        and pose.is_turned == piece.pose.is_turned
        and rests_and_differs(trial, pose))
  }
}

pub spec fn has_no_near_match(piece: Piece, pieces: [Piece]) -> Bool {
  opaque

  lift(piece, pieces) is some(trial) and every pose: Pose { not is_near_match(trial, pose) }
}

// It matches where it lies and nowhere else, not even nearly, and anywhere that it's free to lie is
// a slide away.
pub spec fn has_one_exact_position(piece: Piece, pieces: [Piece]) -> Bool {
  are_alternatives([piece.pose], piece, pieces) and has_no_near_match(piece, pieces)
}

// The same, for a piece that may differ from a guess. Then it has no exact position, and it rests
// nowhere else along its own threads.
pub spec fn has_one_exact_or_near_position(piece: Piece, pieces: [Piece]) -> Bool {
  opaque

  is_exact = are_alternatives([piece.pose], piece, pieces) and are_rests([], piece, pieces)
  is_near = are_alternatives([], piece, pieces) and are_rests([piece.pose], piece, pieces)
  (is_exact or is_near) and has_no_near_match(piece, pieces)
}

pub spec fn agree_exactly(pieces: [Piece]) -> Bool {
  every a in pieces {
    every b in pieces { have_same_colors(a, b) }
  }
}

pub spec fn is_held_by(piece: Piece, group: [Piece], ticks: [Tick]) -> Bool {
  opaque

  has_one_exact_position(piece, group)
    and any other in group { other.id != piece.id and is_sound_join(piece, other, ticks) }
}

pub spec fn joins(piece: Piece, earlier: [Piece], ticks: [Tick]) -> Bool {
  any laid: List<Piece> { laid == earlier + [piece] and is_held_by(piece, laid, ticks) }
}

pub spec fn is_chain(order: [Piece], ticks: [Tick]) -> Bool {
  order.size > 0 and every i in 1..order.size { joins(order[i], order[..i], ticks) }
}

// With only these on the table, each is held by the rest, even the first. They can also be laid one
// at a time from that, so no two of them vouch for each other.
pub spec fn stand_without_guesses(firm: [Piece], ticks: [Tick]) -> Bool {
  opaque

  if firm.size <= 1 { return true }
  (every piece in firm { is_held_by(piece, firm, ticks) }) and any order: List<Piece> {
    is_chain(order, ticks)
      and order[0] == firm[0]
      and order.all(piece => firm.has(piece))
      and firm.all(piece => order.has(piece))
  }
}

pub spec fn has_nowhere_else(piece: Piece, group: [Piece], repeat: Repeat?) -> Bool {
  opaque

  lift(piece, group) is some(trial) and has_every_match([piece.pose], trial, repeat)
}

// With only these on the table, the repeat gives none of them a second position. It may be one that
// only a guess shows, which is enough to cast doubt.
pub spec fn stay_put(firm: [Piece], repeat: Repeat?) -> Bool {
  opaque

  firm.size <= 1 or every piece in firm { has_nowhere_else(piece, firm, without_borders(repeat)) }
}
