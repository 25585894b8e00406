// A fragment that's being tried in other positions, while the rest of the table stays still.
import ./layout { without }
import ./piece { Cutout, Piece, Pose }

// `here` is where the fragment lies now, and is none if it's in the tray. A rule that depends on
// that takes a Trial, and one that doesn't takes just the cutout and the others.
pub data Trial { cutout: Cutout, others: List<Piece>, here: Pose? = none }

pub inline fn Trial.at(self, pose: Pose) -> Piece { @cutout.at(pose) }

// The result is optional only so that claims can call this (`stet doc PROVE-MORE.grows`).
pub fn lift(piece: Piece, pieces: [Piece]) -> Trial? {
  claim result is some(trial)
    and trial.cutout == piece.lifted()
    and trial.others == without(pieces, piece.id)
    and trial.here == piece.pose

  Trial { cutout: piece.lifted(), others: without(pieces, piece.id), here: piece.pose }
}
