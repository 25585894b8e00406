// Which placed pieces are firm, and which are guesses.
import ./layout { without }
import ./match_rule { is_match }
import ./matching { matching_poses }
import ./piece { Piece, Pose }
import ./seams { fit_closely }
import ./weave { Repeat, find_repeat }

pub type Doubt =
  | several_positions
  | adrift  // What it was placed against has since moved.
  | edges_apart
  | leans_on_guess

// The reference is the first piece. It isn't called firm, since it has nothing to be joined to.
pub type Standing = reference | firm | guess(Doubt)

pub data Verdict { piece: Piece, standing: Standing, poses: List<Pose> }

pub fn judge(pieces: [Piece]) -> List<Verdict> {
  claim result.map(verdict => verdict.piece) == pieces

  // A firm piece matches where it lies, and nowhere else.
  claim every verdict in result {
    if verdict.standing == :firm {
      every pose: Pose {
        could_lie_at(verdict.piece, pose, pieces) == (pose == verdict.piece.pose)
      }
    }
  }

  // Nobody is shown a choice of positions beside the word "firm".
  claim every verdict in result { verdict.standing != :firm or verdict.poses.size == 1 }

  reference = pieces.first() else return []
  choices = pieces.map(piece => (piece, alternatives(piece, pieces)))
  pinned = choices[1..].filter(((piece, poses)) => poses == [piece.pose])
  firm = firm_group(reference, pinned.map(((piece, _)) => piece))

  choices.map(((piece, poses)) => {
    Verdict { piece, standing: standing_of(piece, poses, pieces, firm), poses }
  })
}

spec fn could_lie_at(piece: Piece, pose: Pose, pieces: [Piece]) -> Bool {
  others = without(pieces, piece.id)
  is_match(piece.lifted(), pose, others, repeat_for(piece, others))
}

// Where a placed piece would be offered if it were lifted.
fn alternatives(piece: Piece, pieces: [Piece]) -> List<Pose> {
  claim every pose: Pose { result.has(pose) == could_lie_at(piece, pose, pieces) }

  others = without(pieces, piece.id)
  matching_poses(piece.lifted(), others, repeat_for(piece, others))
}

// A piece may itself reveal the repeat that casts doubt on its position.
fn repeat_for(piece: Piece, others: [Piece]) -> Repeat? {
  find_repeat(others) else find_repeat(others + [piece])
}

fn standing_of(piece: Piece, poses: [Pose], pieces: [Piece], firm: [Piece]) -> Standing {
  if piece.id == pieces[0].id { return :reference }
  if not poses.has(piece.pose) { return :guess(:adrift) }
  if poses.size > 1 { return :guess(:several_positions) }
  if firm.any(member => member.id == piece.id) { return :firm }

  has_close_fit = without(pieces, piece.id).any(other => fit_closely(piece, other))
  :guess(if has_close_fit { :leans_on_guess } else { :edges_apart })
}

// The reference, and the candidates that would still be pinned if every guess were taken away. A
// later member can give an earlier one a second position, and the group is then grown without it.
fn firm_group(reference: Piece, take candidates: List<Piece>) -> List<Piece> {
  loop {
    group = grow_from(reference, candidates)
    loose = group[1..].first_where(piece => not is_pinned_by(piece, group)) else return group
    candidates.retain(piece => piece.id != loose.id)
  }
}

// Adding one piece at a time stops two guesses from vouching for each other.
fn grow_from(reference: Piece, take waiting: List<Piece>) -> List<Piece> {
  var group: List<Piece> = [reference]
  while waiting.find_where(piece => is_pinned_by(piece, group)) is some(next) {
    group.push(waiting.remove(next))
  }

  group
}

fn is_pinned_by(piece: Piece, group: [Piece]) -> Bool {
  has_close_fit = without(group, piece.id).any(other => fit_closely(piece, other))
  has_close_fit and alternatives(piece, group) == [piece.pose]
}
