import ./rules/piece { Pose }
import ./rules/study { Study }
import ./rules/torn { random_study }

type Across = Int where -30 <= it <= 40

fn shares_a_thread(piece: Piece, pieces: [Piece]) -> Bool {
  pieces.any(other => {
    other.id != piece.id and other.left() < piece.right() and piece.left() < other.right()
  })
}

// Each fragment in turn goes to each of its offers that shares no thread, and to `across`.
fn after_each_move(torn: Study, across: Across) -> List<Survey> {
  Survey(torn).entries.flat_map(moved => {
    apart = moved.offers.filter(offer => offer.stands_alone).map(offer => offer.piece.pose)
    (apart + [Pose { x: across }]).map(pose => {
      var study = copy torn
      study.place(moved.id, pose)
      Survey(study)
    })
  })
}

test "wherever a piece is moved, its reason is true of the threads that it shares" (
  seed: u64,
  across: Across,
) {
  for survey in after_each_move(random_study(seed, is_uneven: each(false, true)), across) {
    for entry in survey.entries {
      if not survey.is_guess(entry.id) { continue }
      piece = entry.placed?.piece else panic("a guess is placed")
      (reason, is_alone) = (advice(entry, survey), not shares_a_thread(piece, survey.pieces))
      is_by_repeat = survey.repeat is not none and entry.offers.any(it => it.piece == piece)
      expect reason.contains("shares no thread") == (is_alone and not is_by_repeat)
      expect not (is_alone and reason.contains("rests against"))
    }
  }
}

test "wherever a piece is moved, it's told of the repeat just if that gives its one position" (
  seed: u64,
  across: Across,
) {
  for survey in after_each_move(random_study(seed, is_uneven: each(false, true)), across) {
    for entry in survey.entries {
      is_by_repeat = entry.offers.size == 1 and entry.offers[0].stands_alone
      has_worse_doubt = entry.placed?.standing is some(:guess(:differs | :alone))
      expect advice(entry, survey).starts_with("Only the repeat")
        == (is_by_repeat and not has_worse_doubt)
    }
  }
}
