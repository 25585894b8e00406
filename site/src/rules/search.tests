import ./fragment { Fragment }
import ./sample
import ./study { Study }
import ./stripes { Dye }
import ./swatches { swatch_b }
import ./torn { random_study }

fn best_for(study: Study) -> List<Piece> {
  var search = Search(Survey(study))
  while search.step() {}
  search.best
}

test "the search puts the sample back together, even from an empty table or a bad guess" {
  var study = sample.study()
  match each(0..3) {
    0 => study.placements.clear()
    1 => study.place(4, Pose { x: 99 })
    else => {}
  }

  found = best_for(study).map(piece => (piece.id, piece.pose)).sorted_by(pair => pair.0)
  expect found.size == 9
  for (id, pose) in found { expect pose == sample.true_pose(id) }
}

expect best_for(Study { title: "Empty", fragments: [] }).is_empty()

test "the search's answer can be laid, keeps the firm pieces, and is no worse" (seed: u64) {
  var study = random_study(seed, is_uneven: each(false, true))
  if each(false, true) { study.placements.clear() }
  (before, best) = (Survey(study), best_for(study))
  study.rearrange(best)
  after = Survey(study)

  expect after.pieces == best
  expect before.firm_pieces().all(piece => best.has(piece))
  expect before.pieces.is_empty() or best[0] == before.pieces[0]
  expect (-best.size, box_area(best)) <= (-before.pieces.size, box_area(before.pieces))

  // Nothing is left in the tray that has somewhere to go.
  expect not best.is_empty()
  expect after.entries.all(entry => entry.placed is not none or entry.offers.is_empty())
}

type StraySide = Int where 2 <= it <= 12

test "fragments of other cloths don't change what's found from an empty table" (
  seed: u64,
  sides: (StraySide, StraySide),
) {
  var study = random_study(seed)
  study.placements.clear()
  alone = best_for(study)
  if alone.size == 1 { return }

  for (dye, side) in [(Dye.black, sides.0), (Dye.purple, sides.1)] {
    stray = swatch_b([(dye, F64(side)), (:rose, F64(side))], length: side)
    study.record(Fragment { ..stray, id: study.unused_id() })
  }

  expect best_for(study) == alone
}

fn box_area(pieces: [Piece]) -> Int {
  width = pieces.flat_map(a => pieces.map(b => a.right() - b.left())).max() else 0
  length = pieces.flat_map(a => pieces.map(b => a.bottom() - b.top())).max() else 0
  width * length
}

test "if no two fragments go together, the best arrangement is the smallest of them alone" {
  large = Fragment { ..swatch_b([(:black, 9.0)]), id: 1 }
  study = Study { title: "Strays", fragments: [large, swatch_b([(:rose, 4.0)])] }
  expect best_for(study).map(piece => piece.id) == [2]
}
