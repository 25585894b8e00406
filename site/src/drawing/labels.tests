import ../rules/study { Study }
import ../rules/swatches { swatch_b }
import ../rules/fragment { Fragment }
import ../rules/piece { Placement, Pose }
import ./oddly_named { with_odd_names }

data Tag { left: F64, top: F64, right: F64, bottom: F64 }

fn tag_of(label: Label) -> Tag {
  (y, half) = (label.center.1, label.scale * tag_height / 2.0)
  Tag { left: label.left(), top: y - half, right: label.right(), bottom: y + half }
}

fn Tag.meets(self, other: Tag) -> Bool {
  @left < other.right and other.left < @right and @top < other.bottom and other.top < @bottom
}

// The ids of the pieces that are drawn in each cell under the tag.
fn owners_under(tag: Tag, pieces: [Piece]) -> List<List<u32>> {
  drawn = pieces.map(piece => (piece, shown(piece, pieces)))
  var owners = List<List<u32>>()
  for x in whole(tag.left.floor())..whole(tag.right.ceil()) {
    for y in whole(tag.top.floor())..whole(tag.bottom.ceil()) {
      here = drawn.filter(((piece, shape)) => {
        runs = shape.columns.get(x - piece.left())?.runs else []
        runs.any(run => run.top <= y - piece.top() < run.bottom)
      })

      owners.push(here.map(it => it.0.id))
    }
  }

  owners
}

fn whole(number: F64) -> Int { number.to_int() else panic("it's finite") }

fn check_labels(study: Study, lettering: F64) {
  survey = Survey(study)
  frame = Frame(survey.pieces, [], lettering: lettering)
  labels = labels_of(survey, frame)
  expect labels.map(label => label.id) == survey.pieces.map(piece => piece.id)
  for i, label in labels {
    tag = tag_of(label)
    expect labels[..i].all(other => not tag_of(other).meets(tag))
    expect F64(frame.mat.top) <= tag.top and tag.bottom <= F64(frame.mat.bottom)
    expect tag.right <= reach(labels, frame)
    if label.leader?.spot is some((x, y)) {
      dot = Tag { left: x - 0.1, top: y - 0.1, right: x + 0.1, bottom: y + 0.1 }
      expect owners_under(dot, survey.pieces).all(ids => ids == [label.id])
      expect owners_under(tag, survey.pieces).all(ids => ids.is_empty())
    } else {
      expect owners_under(tag, survey.pieces).all(ids => ids == [label.id])
      expect 4.0 * (tag.right - tag.left) * (tag.bottom - tag.top)
        <= F64(survey.pieces[i].shape.area())
    }
  }
}

test "each name is on its own piece or has a line to it, and covers no other name or piece" (
  seed: u64,
) {
  check_labels(with_odd_names(seed), each(1.0, 1.9))
}

test "more names than would fit beside the cloth are drawn smaller" {
  var study = Study { title: "Scraps", fragments: [] }
  for id in u32(1)..=30 {
    study.fragments.push(Fragment { ..swatch_b([(:red, 1.5)], length: 2), id, name: "Scrap {id}" })
    study.placements.push(Placement { id, pose: Pose { x: 3 * Int(id) } })
  }

  check_labels(study, 1.0)
}
