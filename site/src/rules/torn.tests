// Makes small random studies for the tests, by tearing up a cloth and laying some of it back.
import random { Rng }

import ./fragment { Fragment }
import ./piece { Placement, Pose }
import ./shape { Edges }
import ./sketches { dye_of }
import ./stripes { cell_mm, column_dyes, from_columns }
import ./study { Study }
import ./survey { Survey }
import ./tracing { Point, Tracing }

// One reads the same either way up, and the last is too long to repeat.
const patterns: List<Text> = ["RRGGII", "RGIG", "RRGICCGB", "RGGICBRRIGCCBIRGBBCIRC"]

// Most fragments go back where they came from. Others stay in the tray, or go to any offer.
pub fn random_study(seed: u64, is_uneven: Bool = false) -> Study {
  var dice = random.new(seed)
  var (fragments, origins) = tear_a_cloth(edit dice)
  if is_uneven {
    for edit fragment in fragments { mismeasure(edit fragment, edit dice) }
  }

  var study = Study { title: "Torn", fragments }
  dice.shuffle(edit origins)
  for origin in origins {
    match dice.below(5) {
      0 => {}
      1 => {
        offers = Survey(study).entry(origin.id)?.offers.map(offer => offer.piece.pose) else []
        study.place(origin.id, dice.choice(offers) else continue)
      }
      else => study.place(origin.id, origin.pose)
    }
  }

  study
}

// About two in three of its tick boxes are ticked.
pub fn with_random_ticks(take study: Study, seed: u64) -> Study {
  var dice = random.new(seed)
  ids = study.placements.map(placement => placement.id)
  for i, id in ids {
    for other in ids[..i] { study.set_tick(id, other, dice.below(3) > 0) }
  }

  study
}

// Half of the fragments have a thread that's recorded in its neighbor's color.
fn mismeasure(edit fragment: Fragment, edit dice: Rng) {
  var dyes = column_dyes(fragment.stripes)
  if dyes.size < 2 or dice.below(2) == 0 { return }
  x = 1 + dice.below(dyes.size - 1)
  if dice.below(2) == 0 { dyes[x] = dyes[x - 1] } else { dyes[x - 1] = dyes[x] }
  fragment.stripes = from_columns(dyes)
}

// The cloth is torn into ragged bands, and each band may be cut in two.
fn tear_a_cloth(edit dice: Rng) -> (List<Fragment>, List<Placement>) {
  pattern = patterns[dice.below(patterns.size)]
  (width, bands) = (12 + dice.below(10), 2 + dice.below(2))
  tears = List.filled_by(bands + 1, band => {
    List.filled_by(width, _ => 4 * band + if 0 < band < bands { dice.below(3) } else { 0 })
  })

  var fragments = List<Fragment>(), origins = List<Placement>()
  for band in 0..bands {
    cut = if dice.below(4) == 0 { 0 } else { dice.below(width) }
    for (first, end) in [(0, cut), (cut, width)] {
      if first == end { continue }
      (tops, bottoms) = (tears[band][first..end], tears[band + 1][first..end])
      fragment = Fragment {
        id: u32(fragments.size + 1),
        name: "F{fragments.size + 1}",
        tracing: Tracing { outline: steps_along(tops) + steps_along(bottoms).reversed() },
        stripes: from_columns(
          List.filled_by(end - first, x => dye_of(pattern[(first + x) % pattern.size]))
        ),
        edges: Edges {
          left: first == 0 and dice.below(4) > 0,
          right: end == width and dice.below(4) > 0,
          top: band == 0 and dice.below(8) > 0,
          bottom: band == bands - 1 and dice.below(8) > 0,
        },
      }

      pose = Pose { x: first, y: tops.min() else 0, is_turned: dice.below(3) == 0 }
      origins.push(Placement { id: fragment.id, pose })
      fragments.push(if pose.is_turned { upside_down(fragment) } else { fragment })
    }
  }

  (fragments, origins)
}

fn steps_along(rows: [Int]) -> List<Point> {
  List.filled_by(2 * rows.size, i => Point { x: (i + 1) / 2 * cell_mm, y: rows[i / 2] * cell_mm })
}

fn upside_down(fragment: Fragment) -> Fragment {
  Edges { left, right, top, bottom } = fragment.edges
  Fragment {
    ..fragment,
    tracing: Tracing { ..fragment.tracing, warp: 180 },
    stripes: fragment.stripes.reversed(),
    edges: Edges { left: right, right: left, top: bottom, bottom: top },
  }
}

test "every fragment of a torn cloth is free to go back where it came from" (seed: u64) {
  var dice = random.new(seed)
  (fragments, placements) = tear_a_cloth(edit dice)
  expect Study { title: "Whole", fragments, placements }.layout().pieces.size == fragments.size
}

test "the random studies often have firm pieces, guesses and fragments in the tray" {
  surveys = List.filled_by(200, seed => Survey(random_study(u64(seed))))
  mixed = surveys.filter(survey => 1 < survey.firm_pieces().size < survey.pieces.size)
  expect mixed.size >= 20
  expect mixed.count(survey => survey.pieces.size < survey.entries.size) >= 10
  expect surveys.count(survey => survey.firm_pieces().size > 2) >= 10
}
