// Which placed pieces are firm, and which are guesses.
import ./bands { Band, could_slip, find_bands }
import ./extent { extent_of }
import ./layout { has_id, without }
import ./likeness { agrees_with_all }
import ./match_rule {
  are_the_matches_by_either, has_every_match, matches_can_be_added_to, matches_can_be_merged,
}
import ./matching { matching_poses, slide_along_warp, stands_alone }
import ./near_matching { nearly_matches_elsewhere }
import ./near_rule { is_near_match }
import ./offer_rule { are_the_offers, rests_and_differs }
import ./piece { Piece, Pose, have_same_colors, stripes_agree }
import ./proofs/offers { only_here_is_offered }
import ./seams { fit_closely, meet_untraced }
import ./ticks { Tick, hold_together, is_sound_join, is_ticked }
import ./trial { Trial, lift }
import ./weave { Field, Repeat, find_repeat }

pub type Doubt =
  | differs  // From the reference or a firm piece.
  | several_positions
  | adrift  // What it was placed against has since moved.
  | alone   // It shares no thread, and no repeat puts it where it lies.
  | near_match
  | untraced         // It, or what it lies against, is a measured rectangle.
  | ticked_untraced  // The same, where the two were checked by eye.
  | edges_apart
  | within_band      // The stripes repeat where it's joined, though not right across the table.
  | loose_reference  // The reference could lie elsewhere.
  | leans_on_guess

// The reference is the first piece. It isn't called firm, since it has nothing to be joined to.
pub type Standing = reference | firm | guess(Doubt)

// `poses` are the piece's exact positions. `is_by_eye` says that it's firm thanks to a tick.
pub data Verdict { piece: Piece, standing: Standing, poses: List<Pose>, is_by_eye: Bool }

pub fn judge(pieces: [Piece], ticks: [Tick]) -> List<Verdict> {
  proved require pieces.all_distinct(piece => piece.id)
  claim result.map(verdict => verdict.piece) == pieces
  claim every i, verdict in result { (verdict.standing == :reference) == (i == 0) }
  claim every verdict in result { are_alternatives(verdict.poses, verdict.piece, pieces) }

  claim every verdict in result {
    if verdict.standing == :firm { has_one_place(verdict.piece, pieces) }
  }

  // A join has two sides, and being laid first doesn't settle where a fragment belongs.
  claim every verdict in result {
    if verdict.standing == :firm { has_one_place(pieces[0], pieces) }
  }

  claim agree_exactly(pieces.filter(piece => is_sure_of(result, piece.id)))

  // No guess can make a piece firm.
  claim stand_without_guesses(pieces.filter(piece => is_sure_of(result, piece.id)), ticks)
  claim stay_put(pieces.filter(piece => is_sure_of(result, piece.id)), find_repeat(pieces))

  if pieces.is_empty() { return [] }
  choices = pieces.map(piece => choice_for(piece, pieces))
  is_anchored = choices[0].is_pinned()
  pinned = choices[1..].filter(choice => is_anchored and choice.is_pinned())
  candidates = pinned.map(choice => choice.piece)
  firm = senior_group(pieces, candidates, ticks)
  by_eye = owed_to_ticks(pieces, candidates, firm, ticks)

  bands = find_bands(pieces)
  is_reference_loose =
    choices[0].places().size > 1 or choices[0].is_near or could_slip(pieces[0], pieces, bands)
  verdicts = choices.map(choice => {
    standing = standing_of(choice, pieces, firm, bands, is_reference_loose, ticks)
    is_by_eye = standing == :firm and has_id(by_eye, choice.piece.id)
    Verdict { piece: choice.piece, standing, poses: choice.poses, is_by_eye }
  })

  prove every i, piece in pieces {
    if i > 0 and has_id(firm, piece.id) { choices[i].is_pinned() }
  }

  proof filter_same(
    pieces,
    piece => is_sure_of(verdicts, piece.id),
    piece => has_id(firm, piece.id),
  )
  verdicts
}

// Where a piece could lie, with all the others where they are. `poses` are its exact positions. If
// it differs from another piece, none of those is on its own threads, and `rests` stand in for
// them.
data Choice { piece: Piece, poses: List<Pose>, rests: List<Pose>, is_near: Bool }

fn choice_for(piece: Piece, pieces: [Piece]) -> Choice {
  claim result.piece == piece and are_alternatives(result.poses, piece, pieces)
  claim if result.is_pinned() { has_one_place(piece, pieces) }

  poses = alternatives(piece, pieces)

  // Among several positions, a near match would add no doubt.
  is_near = poses.size <= 1 and has_near_match(piece, pieces)
  Choice { piece, poses, rests: differing_rests(piece, pieces), is_near }
}

fn Choice.places(self) -> List<Pose> { @poses + @rests }

fn Choice.is_pinned(self) -> Bool { @places() == [@piece.pose] and not @is_near }

// Where a piece that differs from another can rest along its own threads.
fn differing_rests(piece: Piece, pieces: [Piece]) -> List<Pose> {
  claim are_rests(result, piece, pieces)

  trial = lift(piece, pieces) else panic("any piece can be lifted")
  if agrees_with_all(trial.at(piece.pose), trial.others) { return [] }
  extent = extent_of(trial.others) else panic("it differs from some piece")
  slide_along_warp(trial, piece.pose, extent)
}

pub spec fn is_sure_of(verdicts: [Verdict], id: u32) -> Bool {
  any verdict in verdicts { verdict.piece.id == id and verdict.standing is not :guess(_) }
}

// It matches where it lies and nowhere else, not even nearly, and anywhere that it's free to lie is
// a slide away.
pub spec fn has_one_position(piece: Piece, pieces: [Piece]) -> Bool {
  are_alternatives([piece.pose], piece, pieces) and has_no_near_match(piece, pieces)
}

// The same, for a piece that may differ from a guess. Then it has no exact position, and it rests
// nowhere else along its own threads.
pub spec fn has_one_place(piece: Piece, pieces: [Piece]) -> Bool {
  opaque

  is_exact = are_alternatives([piece.pose], piece, pieces) and are_rests([], piece, pieces)
  is_near = are_alternatives([], piece, pieces) and are_rests([piece.pose], piece, pieces)
  (is_exact or is_near) and has_no_near_match(piece, pieces)
}

spec fn are_rests(rests: [Pose], piece: Piece, pieces: [Piece]) -> Bool {
  opaque

  lift(piece, pieces) is some(trial) and every pose: Pose {
    rests.has(pose)
      == (pose.x == piece.pose.x
        and pose.is_turned == piece.pose.is_turned
        and rests_and_differs(trial, pose))
  }
}

// Nobody is shown a choice of positions, exact or near, beside the word "firm".
pub proof fn one_place_is_one_offer(
  piece: Piece,
  pieces: [Piece],
  trial: Trial,
  exact: [Pose],
  poses: [Pose],
) {
  require has_one_place(piece, pieces) and are_alternatives(exact, piece, pieces)
  require lift(piece, pieces) == trial and are_the_offers(poses, exact, trial)
  claim poses == [piece.pose]

  if are_alternatives([piece.pose], piece, pieces) and are_rests([], piece, pieces) {
    alternatives_are_unique(exact, [piece.pose], piece, pieces)
  } else {
    alternatives_are_unique(exact, [], piece, pieces)
  }

  prove every pose in exact { pose == piece.pose }
  prove exact.has(piece.pose) or rests_and_differs(trial, piece.pose)

  only_here_is_offered(poses, exact, trial)
}

proof fn alternatives_are_unique(poses: [Pose], more: [Pose], piece: Piece, pieces: [Piece]) {
  require are_alternatives(poses, piece, pieces) and are_alternatives(more, piece, pieces)
  claim every pose: Pose { poses.has(pose) == more.has(pose) }
}

pub spec fn agree_exactly(pieces: [Piece]) -> Bool {
  every a in pieces {
    every b in pieces { have_same_colors(a, b) }
  }
}

spec fn has_no_near_match(piece: Piece, pieces: [Piece]) -> Bool {
  opaque

  lift(piece, pieces) is some(trial) and every pose: Pose { not is_near_match(trial, pose) }
}

fn has_near_match(piece: Piece, pieces: [Piece]) -> Bool {
  claim result == not has_no_near_match(piece, pieces)

  trial = lift(piece, pieces) else panic("any piece can be lifted")
  nearly_matches_elsewhere(trial)
}

spec fn is_held_by(piece: Piece, group: [Piece], ticks: [Tick]) -> Bool {
  opaque

  has_one_position(piece, group)
    and any other in group { other.id != piece.id and is_sound_join(piece, other, ticks) }
}

// With only these on the table, each is held by the rest, even the first. They can also be laid one
// at a time from that, so no two of them vouch for each other.
pub spec fn stand_without_guesses(firm: [Piece], ticks: [Tick]) -> Bool {
  opaque

  if firm.size <= 1 { return true }
  (every piece in firm { is_held_by(piece, firm, ticks) }) and any order: List<Piece> {
    is_chain(order, ticks)
      and order[0] == firm[0]
      and order.all(piece => firm.has(piece))
      and firm.all(piece => order.has(piece))
  }
}

pub proof fn firm_pieces_are_traced(firm: [Piece], ticks: [Tick]) {
  require stand_without_guesses(firm, ticks)
  claim firm.size <= 1 or every piece in firm { piece.shape.is_traced }
}

// With only these on the table, the repeat gives none of them a second position. It may be one that
// only a guess shows, which is enough to cast doubt.
pub spec fn stay_put(firm: [Piece], repeat: Repeat?) -> Bool {
  opaque

  firm.size <= 1 or every piece in firm { has_nowhere_else(piece, firm, without_borders(repeat)) }
}

// A border may be a guess's too, and then it mustn't rule a position out.
fn without_borders(repeat: Repeat?) -> Repeat? {
  claim result?.origin == repeat?.origin and result?.dyes == repeat?.dyes
  claim if result is some(it) { it.field == Field {} }

  repeat.map(it => Repeat { ..it, field: Field {} })
}

spec fn has_nowhere_else(piece: Piece, group: [Piece], repeat: Repeat?) -> Bool {
  opaque

  lift(piece, group) is some(trial) and has_every_match([piece.pose], trial, repeat)
}

spec fn joins(piece: Piece, earlier: [Piece], ticks: [Tick]) -> Bool {
  any laid: List<Piece> { laid == earlier + [piece] and is_held_by(piece, laid, ticks) }
}

spec fn is_chain(order: [Piece], ticks: [Tick]) -> Bool {
  order.size > 0 and every i in 1..order.size { joins(order[i], order[..i], ticks) }
}

// The rest of the table may show one repeat, and the whole of it another. Either could be the true
// one, so nobody is shown a repeat and then not shown a position that it gives.
pub spec fn are_alternatives(poses: [Pose], piece: Piece, pieces: [Piece]) -> Bool {
  opaque

  lift(piece, pieces) is some(trial)
    and are_the_matches_by_either(poses, trial, find_repeat(trial.others), find_repeat(pieces))
}

// Where one of the pieces would be offered if it were lifted, and where else it could lie by a
// repeat that it reveals itself.
fn alternatives(piece: Piece, pieces: [Piece]) -> List<Pose> {
  claim are_alternatives(result, piece, pieces)

  trial = lift(piece, pieces) else panic("any piece can be lifted")
  (without_it, with_it) = (find_repeat(trial.others), find_repeat(pieces))
  poses = matching_poses(trial, with_it)
  if without_it == with_it { return poses }
  more = matching_poses(trial, without_it)
  both = union(poses, more)
  proof matches_can_be_merged(more, poses, both, trial, without_it, with_it)
  both
}

fn union(poses: [Pose], more: [Pose]) -> List<Pose> {
  claim every pose: Pose { result.has(pose) == (poses.has(pose) or more.has(pose)) }
  claim result.all_distinct(pose => pose)

  Set.of(poses + more).keys()
}

fn standing_of(
  choice: Choice,
  pieces: [Piece],
  firm: [Piece],
  bands: [Band],
  is_reference_loose: Bool,
  ticks: [Tick],
) -> Standing {
  claim (result == :reference) == (choice.piece.id == pieces[0].id)
  claim (result == :firm)
    == (choice.piece.id != pieces[0].id and choice.is_pinned() and has_id(firm, choice.piece.id))

  piece = choice.piece
  if piece.id == pieces[0].id { return :reference }
  if choice.is_pinned() and has_id(firm, piece.id) { return :firm }
  if not agrees_with_all(piece, firm) { return :guess(:differs) }

  others = without(pieces, piece.id)
  if not choice.places().has(piece.pose) {
    return :guess(if stands_alone(piece, others) { :alone } else { :adrift })
  }

  if choice.poses.any(pose => pose != piece.pose) { return :guess(:several_positions) }
  if not choice.is_pinned() { return :guess(:near_match) }

  // A fit with another guess doesn't make up for an untraced edge against the firm pieces.
  if (untraced_doubt(piece, firm, ticks) else untraced_doubt(piece, others, ticks)) is some(doubt) {
    return :guess(doubt)
  }

  if not others.any(other => hold_together(piece, other, ticks)) { return :guess(:edges_apart) }
  if could_slip(piece, pieces, bands) { return :guess(:within_band) }
  :guess(if is_reference_loose { :loose_reference } else { :leans_on_guess })
}

// It's none unless a tracing is what's missing for a join with one of the others.
fn untraced_doubt(piece: Piece, others: [Piece], ticks: [Tick]) -> Doubt? {
  if others.any(other => hold_together(piece, other, ticks)) { return none }
  if others.any(other => is_ticked(piece, other, ticks)) { return :ticked_untraced }
  if others.any(other => meet_untraced(piece, other)) { :untraced } else { none }
}

// Those of the firm pieces that would be guesses with no ticks, or whose edges fit only guesses.
fn owed_to_ticks(
  pieces: [Piece],
  candidates: [Piece],
  firm: [Piece],
  ticks: [Tick],
) -> List<Piece> {
  proved require pieces.all_distinct(piece => piece.id)
    and candidates.all(piece => pieces.has(piece))

  if ticks.is_empty() { return [] }
  firm_anyway = senior_group(pieces, candidates, [])
  firm.filter(piece => {
    not has_id(firm_anyway, piece.id)
      or not without(firm, piece.id).any(other => fit_closely(piece, other))
  })
}

// Of two candidates that could be firm but differ, the earlier laid has first claim, even if the
// later is joined to the reference through fewer pieces.
fn senior_group(pieces: [Piece], take candidates: List<Piece>, ticks: [Tick]) -> List<Piece> {
  proved require pieces.all_distinct(piece => piece.id)
    and candidates.all(piece => pieces.has(piece))
  claim pieces.size > 0
    and result.has(pieces[0])
    and every piece in result { piece == pieces[0] or (old candidates).has(piece) }
  claim agree_exactly(result) and result.all(piece => pieces.has(piece))
  claim stand_without_guesses(pieces.filter(piece => has_id(result, piece.id)), ticks)
  claim stay_put(pieces.filter(piece => has_id(result, piece.id)), find_repeat(pieces))

  loop {
    firm = firm_group(pieces, candidates, ticks)
    senior = candidates.first_where(piece => {
      is_kept_out_by_later(piece, firm, pieces)
        and has_id(firm_group(pieces, without_later_rivals(piece, candidates), ticks), piece.id)
    }) else return firm

    candidates = without_later_rivals(senior, candidates)
  }
}

fn is_kept_out_by_later(piece: Piece, firm: [Piece], pieces: [Piece]) -> Bool {
  not agrees_with_all(piece, firm)
    and agrees_with_all(piece, laid_before(piece, pieces).filter(other => has_id(firm, other.id)))
}

fn without_later_rivals(piece: Piece, candidates: [Piece]) -> List<Piece> {
  claim result.all(other => candidates.has(other))

  earlier = laid_before(piece, candidates)
  candidates.filter(other => has_id(earlier, other.id) or stripes_agree(piece, other))
}

fn laid_before(piece: Piece, pieces: [Piece]) -> [Piece] {
  pieces[..pieces.find_where(other => other.id == piece.id) else panic("it's one of the pieces")]
}

// The reference, and the candidates that would still be pinned if every guess were taken away. A
// later member can give an earlier one a second position, and the group is then grown without it.
// If that's the reference, there's nothing left to grow from.
fn firm_group(pieces: [Piece], take candidates: List<Piece>, ticks: [Tick]) -> List<Piece> {
  proved require pieces.all_distinct(piece => piece.id)
    and candidates.all(piece => pieces.has(piece))
  claim pieces.size > 0
    and result.has(pieces[0])
    and every piece in result { piece == pieces[0] or (old candidates).has(piece) }
  claim agree_exactly(result) and result.all(piece => pieces.has(piece))
  claim stand_without_guesses(pieces.filter(piece => has_id(result, piece.id)), ticks)
  claim stay_put(pieces.filter(piece => has_id(result, piece.id)), find_repeat(pieces))

  (repeat, bands) = (without_borders(find_repeat(pieces)), find_bands(pieces))
  loop {
    invariant every piece in candidates { (old candidates).has(piece) }

    grown = grow_from(pieces[0], candidates, ticks)
    group = pieces.filter(piece => has_id(grown, piece.id))
    prove group[0] == pieces[0]
      and grown.all(piece => group.has(piece))
      and group.all(piece => grown.has(piece))
    if group.size == 1 { return grown }

    // A guess that was laid earlier mustn't hide a band in the group's own colors.
    all_bands = find_bands(group + pieces) + bands[..]
    loose = first_loose(grown, group, repeat, all_bands, ticks) else return grown
    if loose == pieces[0] { candidates.clear() }
    candidates.retain(piece => piece.id != loose.id)
  }
}

// The guesses are lifted, but the repeat and the bands that they showed are remembered.
fn first_loose(
  order: [Piece],
  group: [Piece],
  repeat: Repeat?,
  bands: [Band],
  ticks: [Tick],
) -> Piece? {
  claim if result is none {
    every piece in order {
      is_held_by(piece, group, ticks) and has_nowhere_else(piece, group, repeat)
    }
  }

  order.first_where(
    piece => not is_pinned_by(piece, group, ticks)
      or matches_elsewhere(piece, group, repeat)
      or could_slip(piece, group, bands)
  )
}

fn matches_elsewhere(piece: Piece, group: [Piece], repeat: Repeat?) -> Bool {
  claim result or has_nowhere_else(piece, group, repeat)

  trial = lift(piece, group) else panic("any piece can be lifted")
  poses = matching_poses(trial, repeat)
  proof matches_can_be_added_to(poses, [piece.pose], trial, repeat)
  poses.any(pose => pose != piece.pose)
}

// Adding one piece at a time stops two guesses from vouching for each other.
fn grow_from(reference: Piece, take waiting: List<Piece>, ticks: [Tick]) -> List<Piece> {
  claim is_chain(result, ticks) and result[0] == reference and agree_exactly(result)
  claim every piece in result { piece == reference or (old waiting).has(piece) }

  var group: List<Piece> = [reference]
  while first_pinned(waiting, group, ticks) is some(next) {
    // Each member was held by those that joined before it.
    invariant is_chain(group, ticks) and group[0] == reference and agree_exactly(group)
    invariant every piece in waiting { (old waiting).has(piece) }

    group.push(waiting.remove(next))
  }

  group
}

fn first_pinned(waiting: [Piece], group: [Piece], ticks: [Tick]) -> Size? {
  claim if result is some(i) { i < waiting.size and joins(waiting[i], group, ticks) }
  claim if result is some(i) {
    every other in group { have_same_colors(waiting[i], other) }
  }

  waiting.find_where(
    piece => agrees_with_all(piece, group) and is_pinned_by(piece, group + [piece], ticks)
  )
}

fn is_pinned_by(piece: Piece, group: [Piece], ticks: [Tick]) -> Bool {
  claim if result { is_held_by(piece, group, ticks) }

  without(group, piece.id).any(other => hold_together(piece, other, ticks))
    and alternatives(piece, group) == [piece.pose]
    and not has_near_match(piece, group)
}
