// Where else a placed piece could lie, if it were lifted.
import ./extent { extent_of }
import ./firm_rule {
  are_alternatives, are_rests, has_no_near_match, has_nowhere_else, has_one_exact_or_near_position,
}
import ./likeness { agrees_with_all }
import ./match_rule { matches_can_be_added_to, matches_can_be_merged }
import ./matching { matching_poses }
import ./near_matching { nearly_matches_elsewhere }
import ./piece { Piece, Pose }
import ./resting { slide_along_warp }
import ./trial { lift }
import ./weave { Repeat, find_repeat }

// Where a piece could lie, with all the others where they are. If it differs from another piece,
// none of its `exact` positions is on its own threads, and `rests` stand in for them.
pub data Choice { piece: Piece, exact: List<Pose>, rests: List<Pose>, nearly_matches: Bool }

pub fn choice_for(piece: Piece, pieces: [Piece]) -> Choice {
  claim result.piece == piece and are_alternatives(result.exact, piece, pieces)
  claim if result.has_no_alternative() { has_one_exact_or_near_position(piece, pieces) }

  exact = alternatives(piece, pieces)

  // Among several positions, a near match would add no doubt.
  nearly_matches = exact.size <= 1 and has_near_match(piece, pieces)
  Choice { piece, exact, rests: differing_rests(piece, pieces), nearly_matches }
}

pub fn Choice.places(self) -> List<Pose> { @exact + @rests }

pub fn Choice.has_no_alternative(self) -> Bool {
  @places() == [@piece.pose] and not @nearly_matches
}

// Where one of the pieces would be offered if it were lifted, and where else it could lie by a
// repeat that it reveals itself.
pub fn alternatives(piece: Piece, pieces: [Piece]) -> List<Pose> {
  claim are_alternatives(result, piece, pieces)

  trial = lift(piece, pieces) else panic("any piece can be lifted")
  (without_it, with_it) = (find_repeat(trial.others), find_repeat(pieces))
  poses = matching_poses(trial, with_it)
  if without_it == with_it { return poses }
  more = matching_poses(trial, without_it)
  both = union(poses, more)
  proof matches_can_be_merged(more, poses, both, trial, without_it, with_it)
  both
}

fn union(poses: [Pose], more: [Pose]) -> List<Pose> {
  claim every pose: Pose { result.has(pose) == (poses.has(pose) or more.has(pose)) }
  claim result.all_distinct(pose => pose)

  Set.of(poses + more).keys()
}

// Where a piece that differs from another can rest along its own threads.
fn differing_rests(piece: Piece, pieces: [Piece]) -> List<Pose> {
  claim are_rests(result, piece, pieces)

  trial = lift(piece, pieces) else panic("any piece can be lifted")
  if agrees_with_all(trial.at(piece.pose), trial.others) { return [] }
  extent = extent_of(trial.others) else panic("it differs from some piece")
  slide_along_warp(trial, piece.pose, extent)
}

pub fn has_near_match(piece: Piece, pieces: [Piece]) -> Bool {
  claim result == not has_no_near_match(piece, pieces)

  trial = lift(piece, pieces) else panic("any piece can be lifted")
  nearly_matches_elsewhere(trial)
}

pub fn matches_elsewhere(piece: Piece, group: [Piece], repeat: Repeat?) -> Bool {
  claim result or has_nowhere_else(piece, group, repeat)

  trial = lift(piece, group) else panic("any piece can be lifted")
  poses = matching_poses(trial, repeat)
  proof matches_can_be_added_to(poses, [piece.pose], trial, repeat)
  poses.any(pose => pose != piece.pose)
}
