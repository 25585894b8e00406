import ./sample

fn placed_ids(study: Study) -> List<u32> { study.layout().pieces.map(piece => piece.id) }

test "the sample's fragments go back where they were torn from, but the stray one doesn't" {
  var study = sample.study()
  for id in u32(5)..=10 { study.place(id, sample.true_pose(id)) }
  expect placed_ids(study) == [1, 2, 3, 4, 5, 6, 7, 8, 9]
}

test "a move that would break a rule changes nothing" {
  var study = sample.study()
  study.place(each(4, 5, 99), Pose {})
  expect study == sample.study()
}

test "a corrected record stays on the table only if it still fits" {
  var study = sample.study()
  var fragment = Fragment { ..study.fragments[1], name: "Renamed" }
  study.record(fragment)
  expect placed_ids(study) == [1, 2, 3, 4]
  fragment.stripes[0].dye = :purple
  study.record(fragment)
  expect placed_ids(study) == [1, 3, 4] and study.placements.size == 3
}

test "a deleted fragment leaves no placement for a new one to inherit" {
  var study = sample.study()
  fragment = copy study.fragments[1]
  study.delete(2)
  study.record(Fragment { ..fragment, id: study.unused_id() })
  expect placed_ids(study) == [1, 3, 4]
}
