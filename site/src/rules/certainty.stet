// Which placed pieces are firm, and which are guesses.
import ./alternatives { Choice, choice_for }
import ./bands { Band, could_slip, find_bands }
import ./doubt { Doubt, doubt_about }
import ./firm_group { owed_to_ticks, senior_group }
import ./firm_rule {
  agree_exactly, are_alternatives, has_one_exact_or_near_position, stand_without_guesses, stay_put,
}
import ./layout { has_id }
import ./piece { Piece, Pose }
import ./ticks { Tick }
import ./weave { find_repeat }

// The reference is the first piece. It isn't called firm, since it has nothing to be joined to.
pub type Standing = reference | firm | guess(Doubt)

// `exact` are the piece's exact positions.
pub data Placed { piece: Piece, standing: Standing, exact: List<Pose>, is_firm_by_tick: Bool }

pub fn judge(pieces: [Piece], ticks: [Tick]) -> List<Placed> {
  proved require pieces.all_distinct(piece => piece.id)
  claim result.map(placed => placed.piece) == pieces
  claim every i, placed in result { (placed.standing == :reference) == (i == 0) }
  claim every placed in result { are_alternatives(placed.exact, placed.piece, pieces) }

  claim every placed in result {
    if placed.standing == :firm { has_one_exact_or_near_position(placed.piece, pieces) }
  }

  // A join has two sides, and being laid first doesn't settle where a fragment belongs.
  claim every placed in result {
    if placed.standing == :firm { has_one_exact_or_near_position(pieces[0], pieces) }
  }

  claim agree_exactly(pieces.filter(piece => is_sure_of(result, piece.id)))

  // No guess can make a piece firm.
  claim stand_without_guesses(pieces.filter(piece => is_sure_of(result, piece.id)), ticks)
  claim stay_put(pieces.filter(piece => is_sure_of(result, piece.id)), find_repeat(pieces))

  if pieces.is_empty() { return [] }
  choices = pieces.map(piece => choice_for(piece, pieces))
  is_anchored = choices[0].has_no_alternative()
  settled = choices[1..].filter(choice => is_anchored and choice.has_no_alternative())
  candidates = settled.map(choice => choice.piece)
  firm = senior_group(pieces, candidates, ticks)
  by_tick = owed_to_ticks(pieces, candidates, firm, ticks)

  bands = find_bands(pieces)
  is_reference_loose = choices[0].places().size > 1
    or choices[0].nearly_matches
    or could_slip(pieces[0], pieces, bands)
  judged = choices.map(choice => {
    standing = standing_of(choice, pieces, firm, bands, is_reference_loose, ticks)
    is_firm_by_tick = standing == :firm and has_id(by_tick, choice.piece.id)
    Placed { piece: choice.piece, standing, exact: choice.exact, is_firm_by_tick }
  })

  prove every i, piece in pieces {
    if i > 0 and has_id(firm, piece.id) { choices[i].has_no_alternative() }
  }

  proof filter_same(pieces, piece => is_sure_of(judged, piece.id), piece => has_id(firm, piece.id))
  judged
}

fn standing_of(
  choice: Choice,
  pieces: [Piece],
  firm: [Piece],
  bands: [Band],
  is_reference_loose: Bool,
  ticks: [Tick],
) -> Standing {
  claim (result == :reference) == (choice.piece.id == pieces[0].id)
  claim (result == :firm)
    == (choice.piece.id != pieces[0].id
      and choice.has_no_alternative()
      and has_id(firm, choice.piece.id))

  if choice.piece.id == pieces[0].id { return :reference }
  if choice.has_no_alternative() and has_id(firm, choice.piece.id) { return :firm }
  :guess(doubt_about(choice, pieces, firm, bands, is_reference_loose, ticks))
}

pub spec fn is_sure_of(judged: [Placed], id: u32) -> Bool {
  any placed in judged { placed.piece.id == id and placed.standing is not :guess(_) }
}
