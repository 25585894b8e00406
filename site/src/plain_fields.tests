// A cloth that's torn through a wide plain stripe.
import test_tabs { wait }

import ./helpers { advice, card, offer, open_study, positions, sizes, status }
import ./rules/fragment { Fragment }
import ./rules/piece { Pose }
import ./rules/shape { Edges }
import ./rules/study { Study }
import ./rules/survey { Survey }
import ./rules/swatches { Widths, traced }
import ./words

with test_tabs

const left_half: Widths = [(:red, 2.0), (:gold, 1.0), (:indigo, 2.0), (:brown, 35.0)]

// L is on the table, and R came from 20 cm across it.
fn halves(bottom: Bool) -> Study {
  l = traced(1, "L", [(0, 0), (20, 0), (20, 10), (40, 10), (40, 20), (0, 20)], left_half)
  r = traced(2, "R", [(0, 0), (40, 0), (40, 20), (20, 20), (20, 10), (0, 10)], left_half.reversed())
  var study = Study { title: "Halves", fragments: [] }
  study.record(Fragment { ..l, edges: Edges { left: true, top: true, bottom } })
  study.record(Fragment { ..r, edges: Edges { right: true, top: true, bottom } })
  study.place(1, Pose {})
  study
}

const side_by_side: List<Text> = List.filled_by(31, i => "{words.cm(40 + i)} across, 0 down")

test "two halves that share only a plain field are offered wherever they share 5 cm of it" {
  tab = open_study(halves(false))
  expect positions(tab).sorted() == ["0 across, 20 down, turned"] + side_by_side

  tab.click(offer(1 + (positions(tab).find("20 across, 0 down") else panic("it's listed"))))
  expect status(tab, "R") == "Guess" and sizes(tab) == ["40 × 20 cm", "60 × 20 cm"]
}

test "at each of those positions the second half is a guess" {
  var study = halves(false)
  poses = Survey(study).entry(2)?.offers.map(it => it.piece.pose) else []
  for pose in poses {
    study.place(2, pose)
    survey = Survey(study)
    expect survey.is_guess(2) and survey.firm_extent().map(words.size) == "40 × 20 cm"
  }
}

test "if both halves have both loom ends, the true position is listed first" {
  tab = open_study(halves(true))
  expect positions(tab).sorted() == side_by_side and positions(tab)[0] == "20 across, 0 down"
}

test "the search lays the second half as a guess" {
  tab = open_study(halves(false))
  tab.click("Search for the smallest cloth")
  wait(1s)
  tab.click(card("R"))
  expect status(tab, "R") == "Guess" and sizes(tab) == ["40 × 20 cm", "60 × 20 cm"]
  expect advice(tab) == "Its stripes match equally well in 32 positions."
}
