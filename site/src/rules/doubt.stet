// Why a piece is a guess. This alone picks the reason, and words.stet has a sentence for each.
import ./alternatives { Choice }
import ./bands { Band, could_slip }
import ./layout { without }
import ./likeness { agrees_with_all }
import ./matching { stands_alone }
import ./offering { with_near_poses }
import ./piece { Piece }
import ./seams { meet_untraced }
import ./ticks { Tick, hold_together, is_ticked }
import ./trial { lift }

pub type Doubt =
  | differs          // From the reference or a firm piece.
  | alone            // It shares no thread, and no repeat puts it where it lies.
  | by_repeat_alone  // It has one position, and shares no thread there.
  | adrift           // What it was placed against has since moved.
  | several_positions
  | near_match
  | untraced         // It, or what it lies against, is a measured rectangle.
  | ticked_untraced  // The same, where the two were checked by eye.
  | edges_apart
  | within_band      // The stripes repeat where it's joined, though not right across the table.
  | loose_reference  // The reference could lie elsewhere.
  | leans_on_guess

// A guess may be open to several doubts, and is given the first that's found.
pub fn doubt_about(
  choice: Choice,
  pieces: [Piece],
  firm: [Piece],
  bands: [Band],
  is_reference_loose: Bool,
  ticks: [Tick],
) -> Doubt {
  piece = choice.piece
  if not agrees_with_all(piece, firm) { return :differs }

  others = without(pieces, piece.id)
  if not choice.places().has(piece.pose) {
    if stands_alone(piece, others) { return :alone }
    return if is_offered_by_repeat_alone(choice, pieces) { :by_repeat_alone } else { :adrift }
  }

  if choice.exact.any(pose => pose != piece.pose) { return :several_positions }
  if not choice.has_no_alternative() { return :near_match }

  // From here on, its one position is where it lies.
  if stands_alone(piece, others) { return :by_repeat_alone }

  // A fit with another guess doesn't make up for an untraced edge against the firm pieces.
  if (untraced_doubt(piece, firm, ticks) else untraced_doubt(piece, others, ticks)) is some(doubt) {
    return doubt
  }

  if not others.any(other => hold_together(piece, other, ticks)) { return :edges_apart }
  if could_slip(piece, pieces, bands) { return :within_band }
  if is_reference_loose { :loose_reference } else { :leans_on_guess }
}

// It has one offer, exact or near, and would share no thread there.
fn is_offered_by_repeat_alone(choice: Choice, pieces: [Piece]) -> Bool {
  [pose] = choice.exact[..] else return false
  trial = lift(choice.piece, pieces) else panic("any piece can be lifted")
  stands_alone(trial.at(pose), trial.others) and with_near_poses(choice.exact, trial).size == 1
}

// It's none unless a tracing is what's missing for a join with one of the others.
fn untraced_doubt(piece: Piece, others: [Piece], ticks: [Tick]) -> Doubt? {
  if others.any(other => hold_together(piece, other, ticks)) { return none }
  if others.any(other => is_ticked(piece, other, ticks)) { return :ticked_untraced }
  if others.any(other => meet_untraced(piece, other)) { :untraced } else { none }
}
