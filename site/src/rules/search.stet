// Looks for the arrangement that takes in the most fragments, on the smallest cloth. There are far
// too many to try, so it builds a few, a piece at a time, and keeps the best.
import ./extent { Extent, extent_of }
import ./matching { matching_poses }
import ./piece { Cloth, Piece, Pose }
import ./seams { seam_length }
import ./survey { Offer, Survey, offers_of }
import ./weave { find_repeat }

// What an attempt looks for first, when it chooses its next piece.
type Aim = close_fit | small_cloth

data Attempt { pieces: List<Piece>, aim: Aim }

pub type Search { cloths: List<Cloth>, attempts: List<Attempt>, pub readonly best: List<Piece> }

// Some attempts add to the table as it is, and the others start again from its firm pieces.
pub fn Search.new(survey: Survey) -> Search {
  cloths = survey.entries.map(entry => entry.cloth)
  var starts: List<List<Piece>> = [survey.firm_pieces()]
  if starts[0].size < survey.pieces.size { starts.push(survey.pieces) }
  if survey.pieces.is_empty() and cloths.max_by(cloth => cloth.upright.area()) is some(largest) {
    starts[0].push(largest.at(Pose {}))
  }

  attempts = starts.flat_map(pieces => Aim.all.map(aim => Attempt { pieces, aim }))
  Search { cloths, attempts, best: survey.pieces }
}

// Lays one piece, so that the page can draw between steps. Returns false when the search is over.
pub fn Search.step(edit self) -> Bool {
  var attempt = @attempts.pop() else return false
  if next_piece(attempt, @cloths) is some(piece) {
    attempt.pieces.push(piece)
    @attempts.push(attempt)
  } else if cost(attempt.pieces) < cost(@best) {
    @best = attempt.pieces
  }

  true
}

fn next_piece(attempt: Attempt, cloths: [Cloth]) -> Piece? {
  placed = attempt.pieces[..]
  repeat = find_repeat(placed)
  waiting = cloths.filter(cloth => placed.all(piece => piece.id != cloth.id))
  offers =
    waiting.flat_map(cloth => offers_of(cloth, matching_poses(cloth, placed, repeat), placed))
  offers.min_by(offer => rank(offer, attempt.aim))?.piece
}

fn rank(offer: Offer, aim: Aim) -> (Int, Int) {
  match aim {
    :close_fit => (-offer.close_length(), area(offer.cloth_size))
    :small_cloth => (area(offer.cloth_size), -offer.seam_length)
  }
}

fn area(extent: Extent) -> Int { extent.width() * extent.length() }

// More pieces are better, then a smaller cloth, and then longer seams.
fn cost(pieces: [Piece]) -> (Int, Int, Int) {
  var seams = 0
  for i, piece in pieces { seams += seam_length(piece, pieces[..i]) }
  (-pieces.size, extent_of(pieces).map(area) else 0, -seams)
}
