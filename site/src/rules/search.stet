// Looks for the arrangement that takes in the most fragments, on the smallest cloth. There are far
// too many to try, so it builds a few, a piece at a time, and keeps the best.
import ./extent { Extent, extent_of }
import ./layout { all_keep_the_rules, has_id }
import ./match_rule { is_free }
import ./matching { matching_poses }
import ./offering { with_near_poses }
import ./piece { Cutout, Piece, Pose }
import ./seams { seam_length }
import ./survey { Offer, Survey, offers_of }
import ./trial { Trial }
import ./weave { Repeat, find_repeat }

// What an attempt looks for first, when it chooses its next piece.
type Aim = close_fit | small_cloth

data Attempt { pieces: List<Piece>, aim: Aim }

pub type Search {
  cutouts: List<Cutout>,
  attempts: List<Attempt>,
  unheld: List<Cutout>,  // From an empty table, the fragments that no arrangement has held yet.
  pub readonly best: List<Piece>,
  firm: ProofOnly<List<Piece>>,
}
  claim is_sound(@best, @firm)
  claim every attempt in @attempts { is_sound(attempt.pieces, @firm) }
  claim @unheld.size == 0 or @firm.size == 0

// It keeps the rules, uses no fragment twice, and has the firm pieces where they were.
spec fn is_sound(pieces: [Piece], firm: [Piece]) -> Bool {
  all_keep_the_rules(pieces)
    and pieces.all_distinct(piece => piece.id)
    and every piece in firm { pieces.has(piece) }
}

spec fn cloth_area(pieces: [Piece]) -> Int {
  extent = extent_of(pieces) else return 0
  (extent.right - extent.left) * (extent.bottom - extent.top)
}

// Some attempts add to the table as it is, and the others start again from its firm pieces.
pub fn Search.new(survey: Survey) -> Search {
  claim result.best == survey.pieces and result.firm == survey.firm_pieces()

  firm = survey.firm_pieces()
  cutouts = survey.entries.map(entry => entry.cutout)
  var attempts = attempts_from(firm)
  if firm.size < survey.pieces.size { attempts.append(attempts_from(survey.pieces)) }
  unheld: List<Cutout> = if survey.pieces.is_empty() { cutouts } else { [] }
  Search { cutouts, attempts, unheld, best: survey.pieces, firm: proof_only(firm) }
}

fn attempts_from(pieces: [Piece]) -> List<Attempt> { Aim.all.map(aim => Attempt { pieces, aim }) }

// Lays one piece, so that the page can draw between steps. Returns false when the search is over.
pub fn Search.step(edit self) -> Bool {
  claim @firm == old @firm

  // It never holds fewer fragments, and the cloth grows only to take in more.
  claim @best.size >= old @best.size
  claim @best.size > old @best.size or cloth_area(@best) <= cloth_area(old @best)

  // The largest fragment may be from another cloth, so each one that's left out gets to go first.
  if @attempts.is_empty() and @unheld.max_by(cutout => cutout.upright.area()) is some(largest) {
    @attempts = attempts_from([largest.at(Pose {})])
  }

  var attempt = @attempts.pop() else return false
  if next_piece(attempt, @cutouts) is some(piece) {
    attempt.pieces.push(piece)
    @attempts.push(attempt)
  } else {
    @unheld.retain(cutout => not has_id(attempt.pieces, cutout.id))
    if cost(attempt.pieces) < cost(@best) { @best = attempt.pieces }
  }

  true
}

fn next_piece(attempt: Attempt, cutouts: [Cutout]) -> Piece? {
  claim if result is some(piece) {
    is_free(piece, attempt.pieces) and not has_id(attempt.pieces, piece.id)
  }

  placed = attempt.pieces[..]
  repeat = find_repeat(placed)
  waiting = cutouts.filter(cutout => not has_id(placed, cutout.id))
  offers = waiting.flat_map(cutout => offers_for(cutout, placed, repeat))
  offers.min_by(offer => rank(offer, attempt.aim))?.piece
}

fn offers_for(cutout: Cutout, placed: [Piece], repeat: Repeat?) -> List<Offer> {
  claim every offer in result { offer.piece.id == cutout.id and is_free(offer.piece, placed) }

  trial = Trial { cutout, others: placed }
  exact = matching_poses(trial, repeat)
  offers_of(cutout, with_near_poses(exact, trial), placed)
}

fn rank(offer: Offer, aim: Aim) -> (Int, Int) {
  match aim {
    :close_fit => (-offer.close_length(), area(offer.cloth_size))
    :small_cloth => (area(offer.cloth_size), -offer.seam_length)
  }
}

fn area(extent: Extent) -> Int { extent.width() * extent.length() }

// More pieces are better, then a smaller cloth, and then longer seams.
fn cost(pieces: [Piece]) -> (Int, Int, Int) {
  var seams = 0
  for i, piece in pieces { seams += seam_length(piece, pieces[..i]) }
  (-pieces.size, extent_of(pieces).map(area) else 0, -seams)
}
