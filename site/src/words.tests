import ./rules/piece { Pose }
import ./rules/torn { random_study }

type Across = Int where -30 <= it <= 40

fn shares_a_thread(piece: Piece, pieces: [Piece]) -> Bool {
  pieces.any(other => {
    other.id != piece.id and other.left() < piece.right() and piece.left() < other.right()
  })
}

test "wherever a piece is moved, its reason is true of the threads that it shares" (
  seed: u64,
  across: Across,
) {
  torn = random_study(seed, is_uneven: each(false, true))
  for moved in Survey(torn).entries {
    apart = moved.offers.filter(offer => offer.stands_alone).map(offer => offer.piece.pose)
    for pose in apart + [Pose { x: across }] {
      var study = copy torn
      study.place(moved.id, pose)
      survey = Survey(study)
      for entry in survey.entries {
        if not survey.is_guess(entry.id) { continue }
        piece = entry.placed?.piece else panic("a guess is placed")
        (reason, is_alone) = (advice(entry, survey), not shares_a_thread(piece, survey.pieces))
        is_by_repeat = survey.repeat is not none and entry.offers.any(it => it.piece == piece)
        expect reason.contains("shares no thread") == (is_alone and not is_by_repeat)
        expect not (is_alone and reason.contains("rests against"))
      }
    }
  }
}
