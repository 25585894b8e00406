import ./sample
import ./study { Study }

fn best_for(study: Study) -> List<Piece> {
  var search = Search(Survey(study))
  while search.step() {}
  search.best
}

test "the search puts the sample back together, even from an empty table or a bad guess" {
  var study = sample.study()
  match each(0..3) {
    0 => study.placements.clear()
    1 => study.place(4, Pose { x: 99 })
    else => {}
  }

  found = best_for(study).map(piece => (piece.id, piece.pose)).sorted_by(pair => pair.0)
  expect found.size == 9
  for (id, pose) in found { expect pose == sample.true_pose(id) }
}

expect best_for(Study { title: "Empty", fragments: [] }).is_empty()
