import ./sample
import ./swatches { joined, swatch_a, swatch_b }
import ./torn { random_study }

fn placed_ids(study: Study) -> List<u32> { study.layout().pieces.map(piece => piece.id) }

test "the sample's fragments go back where they were torn from, but the stray one doesn't" {
  var study = sample.study()
  for id in u32(5)..=10 { study.place(id, sample.true_pose(id)) }
  expect placed_ids(study) == [1, 2, 3, 4, 5, 6, 7, 8, 9]
}

test "a move that would break a rule changes nothing" {
  var study = sample.study()
  study.place(each(4, 5, 99), Pose {})
  expect study == sample.study()
}

test "a corrected record stays on the table only if it still fits" {
  var study = sample.study()
  var fragment = Fragment { ..study.fragments[1], name: "Renamed" }
  study.record(fragment)
  expect placed_ids(study) == [1, 2, 3, 4]
  fragment.stripes[0].dye = :purple
  study.record(fragment)
  expect placed_ids(study) == [1, 3, 4] and study.placements.size == 3
}

test "a corrected record is lifted even if it clashes only with pieces that were placed after it" {
  var study = sample.study()
  var fragment = copy study.fragments[0]
  fragment.stripes[0].dye = :purple
  study.record(fragment)
  expect placed_ids(study) == [2, 3, 4] and from_json(json.encode(study))?.mended() == study
}

test "a corrected or saved piece stays if it's within 5 mm of the others" {
  a = swatch_a([(:red, 2.0), (:gold, 1.5), (:indigo, 2.0), (:cream, 2.0)])
  (gold, placed) = each((0.5, 1), (1.0, 2), (2.0, 2), (2.5, 1))
  b = swatch_b([(:red, 2.0), (:gold, gold), (:indigo, 3.5 - gold)])
  var study = joined(a, swatch_b([(:red, 2.0), (:gold, 1.5), (:indigo, 2.0)]), 0.0)
  study.record(b)
  expect study.placements.size == placed and study == joined(a, b, 0.0).mended()
}

test "a deleted fragment leaves no placement for a new one to inherit" {
  var study = sample.study()
  fragment = copy study.fragments[1]
  study.delete(2)
  study.record(Fragment { ..fragment, id: study.unused_id() })
  expect placed_ids(study) == [1, 3, 4]
}

test "a study reads back as it was saved" {
  expect from_json(json.encode(sample.study()))?.mended() == sample.study()
  expect from_json(each("", "[]", `{"title": "Notes"}`)) is none
}

test "a saved piece that breaks a rule is lifted, and the rest stay" {
  var study = sample.study(), expected = sample.study()
  match each(0..3) {
    0 => {
      study.placements[1].pose.y = 0
      expected.lift(2)
    }
    1 => {
      study.placements[3].pose.x = 999_999
      expected.lift(4)
    }
    else => study.placements.push(Placement { id: 4, pose: Pose { x: 131 } })
  }

  expect from_json(json.encode(study))?.mended() == expected
}

test "a saved study with a damaged record isn't read" {
  var study = sample.study()
  if each(false, true) { study.fragments[9].id = 9 } else { study.fragments[9].stripes.clear() }
  expect from_json(json.encode(study)) is none
}

test "a fragment is on the table once, even if it has two placements" {
  var study = sample.study()
  study.placements.push(Placement { id: 4, pose: Pose { x: 131 } })
  expect placed_ids(study) == [1, 2, 3, 4]
}

type Id = u32 where 1 <= it <= 7
type Near = Int where -2 <= it <= 12
type Change = place(Id, Near, Near, Bool) | lift(Id) | delete(Id) | copy_record(from: Id, to: Id)

test "a study reads back after any changes" (seed: u64, changes: List<Change>) {
  var study = random_study(seed, is_uneven: each(false, true))
  for change in changes {
    match change {
      :place(id, x, y, is_turned) => study.place(id, Pose { x, y, is_turned })
      :lift(id) => study.lift(id)
      :delete(id) => study.delete(id)
      :copy_record(from, to) =>
        study.record(Fragment { ..(study.fragment(from) else continue), id: to })
    }

    expect from_json(json.encode(study))?.mended() == study
  }
}

test "wherever a saved study says that its pieces lie, its records are read" (
  seed: u64,
  far: List<Placement>,
  near: List<(Id, Near, Near)>,
) {
  sound = random_study(seed)
  var study = copy sound
  study.placements += far + near.map(((id, x, y)) => Placement { id, pose: Pose { x, y } })
  expect from_json(json.encode(study))?.fragments == study.fragments

  mended = study.mended()
  expect mended.placements[..sound.placements.size] == sound.placements
  expect mended.layout().pieces.size == mended.placements.size
}
