// An invented mantle to try the page on. It's made by tearing up one cloth, so the true position of
// each fragment is known.
import random
import ./piece { Pose }
import ./remnant { Corner, Lie, Remnant }
import ./shape { Edges }
import ./stripes { Dye, Stripe, column_dyes }
import ./study { Study }

const width_mm = 685
const length_mm = 480

const pattern = stripes_of([
  (:red, 9), (:gold, 2), (:indigo, 6), (:cream, 2), (:brown, 3), (:rose, 4), (:cream, 1),
  (:green, 3), (:gold, 2),
])

const stray_pattern = stripes_of([(:tan, 6), (:indigo, 2), (:sky, 4), (:cream, 2)])

data Part { corners: List<Corner>, lie: Lie = :upright, is_stray: Bool = false }

const parts: List<Part> = [
  Part { corners: [(0, 0), (380, 0), (330, 150), (200, 170), (0, 150)] },
  Part { corners: [(0, 150), (200, 170), (240, 230), (180, 310), (100, 290), (0, 265)] },
  Part { corners: [(0, 360), (85, 350), (100, 290), (180, 310), (270, 345), (235, 480), (0, 480)] },
  Part { corners: [(380, 0), (545, 0), (500, 175), (330, 150)] },
  Part { corners: [(200, 170), (330, 150), (385, 245), (300, 295), (240, 230)] },
  Part { corners: [(0, 265), (100, 290), (85, 350), (0, 360)] },
  Part { corners: [(545, 0), (685, 0), (685, 165), (620, 200), (500, 175)] },
  Part { corners: [(500, 175), (620, 200), (605, 335), (470, 305)], lie: :upside_down },
  Part { corners: [(270, 345), (405, 375), (440, 480), (235, 480)], lie: :sideways },
  Part { corners: [(30, 30), (150, 45), (135, 140), (20, 120)], is_stray: true },
]

// The first four fragments start on the table.
pub fn study() -> Study {
  fragments = List.filled_by(
    parts.size,
    i => remnant_of(parts[i]).fragment(u32(i + 1), "T-{(i + 1).zero_pad(2)}"),
  )
  var sample = Study { title: "Striped mantle (sample)", fragments }
  for fragment in fragments[..4] { sample.place(fragment.id, true_pose(fragment.id)) }
  sample
}

// Where a fragment was before the cloth was torn.
pub fn true_pose(id: u32) -> Pose { remnant_of(parts[id - 1]).pose() }

fn stripes_of(pairs: [(Dye, Int)]) -> List<Stripe> {
  pairs.map(((dye, width)) => Stripe { dye, width })
}

fn remnant_of(part: Part) -> Remnant {
  outline = torn_outline(part.corners)
  Remnant {
    outline,
    round: column_dyes(if part.is_stray { stray_pattern } else { pattern }),
    edges: Edges {
      left: outline.any(corner => corner.0 == 0),
      right: outline.any(corner => corner.0 == width_mm),
      top: outline.any(corner => corner.1 == 0),
      bottom: outline.any(corner => corner.1 == length_mm),
    },
    lie: part.lie,
  }
}

fn torn_outline(corners: [Corner]) -> List<Corner> {
  var outline = List<Corner>()
  for i, from in corners {
    to = corners[(i + 1) % corners.size]
    outline.push(from)
    is_finished = from.0 == to.0 or from.1 == to.1
    if not is_finished {
      outline.append(if from < to { tear(from, to) } else { tear(to, from).reversed() })
    }
  }

  outline
}

// The ragged line between two corners. It's seeded by them, so both sides of a tear get the same.
fn tear(from: Corner, to: Corner) -> List<Corner> {
  var dice = random.new(u64(from.0 * 31 + from.1 * 17 + to.0 * 7 + to.1))
  (across, down) = (to.0 - from.0, to.1 - from.1)
  length = max(across.abs(), down.abs())
  steps = length / 18
  var points = List<Corner>()
  for step in 1..steps {
    swerve = dice.below(27) - 13
    points.push(
      (
        from.0 + across * step / steps - swerve * down / length,
        from.1 + down * step / steps + swerve * across / length,
      )
    )
  }

  points
}
