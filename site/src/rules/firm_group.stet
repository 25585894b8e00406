// Grows the group of firm pieces outward from the reference.
import ./alternatives { alternatives, has_near_match, matches_elsewhere }
import ./bands { Band, could_slip, find_bands }
import ./firm_rule {
  agree_exactly, has_nowhere_else, is_chain, is_held_by, joins, stand_without_guesses, stay_put,
}
import ./layout { has_id, without }
import ./likeness { agrees_with_all }
import ./piece { Piece, have_same_colors, stripes_agree }
import ./seams { fit_closely }
import ./ticks { Tick, hold_together }
import ./weave { Repeat, find_repeat, without_borders }

// Of two candidates that could be firm but differ, the earlier laid has first claim, even if the
// later is joined to the reference through fewer pieces.
pub fn senior_group(pieces: [Piece], take candidates: List<Piece>, ticks: [Tick]) -> List<Piece> {
  proved require pieces.all_distinct(piece => piece.id)
    and candidates.all(piece => pieces.has(piece))
  claim pieces.size > 0
    and result.has(pieces[0])
    and every piece in result { piece == pieces[0] or (old candidates).has(piece) }
  claim agree_exactly(result) and result.all(piece => pieces.has(piece))
  claim stand_without_guesses(pieces.filter(piece => has_id(result, piece.id)), ticks)
  claim stay_put(pieces.filter(piece => has_id(result, piece.id)), find_repeat(pieces))

  loop {
    firm = firm_group(pieces, candidates, ticks)
    senior = candidates.first_where(piece => {
      is_kept_out_by_later(piece, firm, pieces)
        and has_id(firm_group(pieces, without_later_rivals(piece, candidates), ticks), piece.id)
    }) else return firm

    candidates = without_later_rivals(senior, candidates)
  }
}

fn is_kept_out_by_later(piece: Piece, firm: [Piece], pieces: [Piece]) -> Bool {
  not agrees_with_all(piece, firm)
    and agrees_with_all(piece, laid_before(piece, pieces).filter(other => has_id(firm, other.id)))
}

fn without_later_rivals(piece: Piece, candidates: [Piece]) -> List<Piece> {
  claim result.all(other => candidates.has(other))

  earlier = laid_before(piece, candidates)
  candidates.filter(other => has_id(earlier, other.id) or stripes_agree(piece, other))
}

fn laid_before(piece: Piece, pieces: [Piece]) -> [Piece] {
  pieces[..pieces.find_where(other => other.id == piece.id) else panic("it's one of the pieces")]
}

// The reference, and the candidates that would still have no alternative if every guess were taken
// away. A later member can give an earlier one a second position, and the group is then grown
// without it. If that's the reference, there's nothing left to grow from.
fn firm_group(pieces: [Piece], take candidates: List<Piece>, ticks: [Tick]) -> List<Piece> {
  proved require pieces.all_distinct(piece => piece.id)
    and candidates.all(piece => pieces.has(piece))
  claim pieces.size > 0
    and result.has(pieces[0])
    and every piece in result { piece == pieces[0] or (old candidates).has(piece) }
  claim agree_exactly(result) and result.all(piece => pieces.has(piece))
  claim stand_without_guesses(pieces.filter(piece => has_id(result, piece.id)), ticks)
  claim stay_put(pieces.filter(piece => has_id(result, piece.id)), find_repeat(pieces))

  (repeat, bands) = (without_borders(find_repeat(pieces)), find_bands(pieces))
  loop {
    invariant every piece in candidates { (old candidates).has(piece) }

    grown = grow_from(pieces[0], candidates, ticks)
    group = pieces.filter(piece => has_id(grown, piece.id))
    prove group[0] == pieces[0]
      and grown.all(piece => group.has(piece))
      and group.all(piece => grown.has(piece))
    if group.size == 1 { return grown }

    // A guess that was laid earlier mustn't hide a band in the group's own colors.
    all_bands = find_bands(group + pieces) + bands[..]
    loose = first_loose(grown, group, repeat, all_bands, ticks) else return grown
    if loose == pieces[0] { candidates.clear() }
    candidates.retain(piece => piece.id != loose.id)
  }
}

// The guesses are lifted, but the repeat and the bands that they showed are remembered.
fn first_loose(
  order: [Piece],
  group: [Piece],
  repeat: Repeat?,
  bands: [Band],
  ticks: [Tick],
) -> Piece? {
  claim if result is none {
    every piece in order {
      is_held_by(piece, group, ticks) and has_nowhere_else(piece, group, repeat)
    }
  }

  order.first_where(
    piece => not holds(group, piece, ticks)
      or matches_elsewhere(piece, group, repeat)
      or could_slip(piece, group, bands)
  )
}

// Adding one piece at a time stops two guesses from vouching for each other.
fn grow_from(reference: Piece, take waiting: List<Piece>, ticks: [Tick]) -> List<Piece> {
  claim is_chain(result, ticks) and result[0] == reference and agree_exactly(result)
  claim every piece in result { piece == reference or (old waiting).has(piece) }

  var group: List<Piece> = [reference]
  while first_held(waiting, group, ticks) is some(next) {
    // Each member was held by those that joined before it.
    invariant is_chain(group, ticks) and group[0] == reference and agree_exactly(group)
    invariant every piece in waiting { (old waiting).has(piece) }

    group.push(waiting.remove(next))
  }

  group
}

fn first_held(waiting: [Piece], group: [Piece], ticks: [Tick]) -> Size? {
  claim if result is some(i) { i < waiting.size and joins(waiting[i], group, ticks) }
  claim if result is some(i) {
    every other in group { have_same_colors(waiting[i], other) }
  }

  waiting.find_where(
    piece => agrees_with_all(piece, group) and holds(group + [piece], piece, ticks)
  )
}

// Among just the group, the piece is joined to another and has nowhere else to lie.
fn holds(group: [Piece], piece: Piece, ticks: [Tick]) -> Bool {
  claim if result { is_held_by(piece, group, ticks) }

  without(group, piece.id).any(other => hold_together(piece, other, ticks))
    and alternatives(piece, group) == [piece.pose]
    and not has_near_match(piece, group)
}

// Those of the firm pieces that would be guesses with no ticks, or whose edges fit only guesses.
pub fn owed_to_ticks(
  pieces: [Piece],
  candidates: [Piece],
  firm: [Piece],
  ticks: [Tick],
) -> List<Piece> {
  proved require pieces.all_distinct(piece => piece.id)
    and candidates.all(piece => pieces.has(piece))

  if ticks.is_empty() { return [] }
  firm_anyway = senior_group(pieces, candidates, [])
  firm.filter(piece => {
    not has_id(firm_anyway, piece.id)
      or not without(firm, piece.id).any(other => fit_closely(piece, other))
  })
}
