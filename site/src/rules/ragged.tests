// Makes studies of a whole mantle, whose ragged tears pay no heed to the grid.
import random { Rng }

import ./layout { without }
import ./piece { Placement, Pose }
import ./remnant { Corner, Remnant }
import ./resting { squeeze }
import ./sample
import ./shape { Edges }
import ./stripes { column_dyes }
import ./study { Study }
import ./survey { Survey }

// It has the sample's stripes and four finished edges. Its size is in centimeters.
pub data Mantle { width: Int, length: Int, bands: Int, per_band: Int }

// Each fragment is traced perfectly, and lies where it came from. It's drawn up to `most_moved` mm
// each way from where the cloth's own grid would have it.
pub fn Mantle.torn(self, seed: u64, most_moved: Int = 0) -> Study {
  var dice = random.new(seed), study = Study { title: "Mantle", fragments: [] }
  corners = List.filled_by(@bands + 1, band => {
    List.filled_by(@per_band + 1, i => {
      (split_at(i, @per_band, @width, edit dice), split_at(band, @bands, @length, edit dice))
    })
  })

  for band in 0..@bands {
    for i in 0..@per_band {
      (upper, lower) = (corners[band][..], corners[band + 1][..])
      edges = Edges {
        left: i == 0,
        right: i + 1 == @per_band,
        top: band == 0,
        bottom: band + 1 == @bands,
      }

      outline = side(upper[i], upper[i + 1], edges.top)
        + side(upper[i + 1], lower[i + 1], edges.right)
        + side(lower[i], lower[i + 1], edges.bottom).reversed()
        + side(upper[i], lower[i], edges.left).reversed()
      moved = (dice.below(most_moved + 1), dice.below(most_moved + 1))
      (id, remnant) = (study.unused_id(), Remnant { outline, round, edges, moved })
      study.fragments.push(remnant.fragment(id, "WK-310-{id.zero_pad(2)}a"))
      study.placements.push(Placement { id, pose: remnant.pose() })
    }
  }

  study
}

fn split_at(part: Int, parts: Int, cm: Int, edit dice: Rng) -> Int {
  10 * cm * part / parts + if 0 < part < parts { dice.below(31) - 15 } else { 0 }
}

// A tear is seeded by its ends, so the fragments on both sides get the same.
fn side(from: Corner, to: Corner, is_finished: Bool) -> List<Corner> {
  var dice = random.new(u64(from.0 * 31 + from.1 * 17 + to.0 * 7 + to.1))
  (across, down) = (to.0 - from.0, to.1 - from.1)
  steps = if is_finished { 1 } else { max(across, down) / 20 }
  List.filled_by(steps + 1, step => {
    swerve = if 0 < step < steps { dice.below(21) - 10 } else { 0 }
    (x, y) = (from.0 + across * step / steps, from.1 + down * step / steps)
    if across > down { (x, y + swerve) } else { (x + swerve, y) }
  })
}

const round = column_dyes(sample.study().fragments[0].stripes[..9])

const small = Mantle { width: 30, length: 27, bands: 3, per_band: 3 }

test "perfect tracings all lie where they came from, wherever they're drawn on their sheets" (
  seed: u64,
) {
  study = small.torn(seed, most_moved: 4)
  expect study.mended().placements == study.placements
}

test "a perfect tracing is offered within 1 cm of where it came from, and its edge fits" (
  seed: u64,
) {
  var study = small.torn(seed, most_moved: 4)
  Placement { id, pose } = copy study.placements[Int(seed % 9)]
  study.lift(id)
  offers = Survey(study).entry(id)?.offers else []
  expect offers.any(offer => {
    Pose { ..offer.piece.pose, y: pose.y } == pose
      and (offer.piece.top() - pose.y).abs() <= 2
      and not offer.is_near()
      and not offer.close_fits.is_empty()
  })
}

test "a perfect tracing that's squeezed where it came from is offered there" (seed: u64) {
  survey = Survey(small.torn(seed, most_moved: 4))
  for piece in survey.pieces[1..] {
    if squeeze(piece, without(survey.pieces, piece.id)) == 0 { continue }
    expect survey.entry(piece.id)?.offers.any(offer => offer.piece == piece) == true
  }
}
