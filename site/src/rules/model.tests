// Compares the offers with a slow model that looks at one cell at a time, on small random cloths.
import ./matching { matching_poses }
import ./piece { Cloth, Pose }
import ./shape { Edges }
import ./sketches { laid, sketch }
import ./weave { Repeat }

const pattern = "RGIG"

type Small = Int where 0 <= it <= 3

// A scrap of three rows. Its first row and column are whole, and the rest may have holes.
data Scrap { phase: Small, extra_width: Small, holes: u8, edges: Edges }

fn Scrap.rows(self) -> List<Text> {
  List.filled_by(3, y => {
    letters = List.filled_by(2 + @extra_width, x => {
      is_hole = x > 0 and y > 0 and (@holes >> ((y - 1) * 4 + x - 1)) & 1 == 1
      if is_hole { "." } else { "{Char(pattern[(@phase + x) % 4])}" }
    })

    letters.join("")
  })
}

data Cell { x: Int, y: Int, letter: u8 }

fn cells_of(scrap: Scrap, pose: Pose) -> List<Cell> {
  var cells = List<Cell>()
  for y, row in scrap.rows() {
    for x, letter in row.bytes {
      (across, down) = if pose.is_turned { (row.size - 1 - x, 2 - y) } else { (x, y) }
      if letter != '.' {
        cells.push(Cell { x: pose.x + across, y: pose.y + down, letter })
      }
    }
  }

  cells
}

fn is_beyond(cell: Cell, edged: [Cell], edges: Edges, is_turned: Bool) -> Bool {
  sign = if is_turned { -1 } else { 1 }
  (edges.left and edged.all(it => sign * cell.x < sign * it.x))
    or (edges.right and edged.all(it => sign * cell.x > sign * it.x))
    or (edges.top and edged.all(it => sign * cell.y < sign * it.y))
    or (edges.bottom and edged.all(it => sign * cell.y > sign * it.y))
}

fn should_offer(fixed: Scrap, moving: Scrap, pose: Pose, knows_repeat: Bool) -> Bool {
  (theirs, ours) = (cells_of(fixed, Pose {}), cells_of(moving, pose))
  if ours.any(a => theirs.any(b => a.x == b.x and (a.y == b.y or a.letter != b.letter))) {
    return false
  }

  if ours.any(cell => is_beyond(cell, theirs, fixed.edges, false)) { return false }
  if theirs.any(cell => is_beyond(cell, ours, moving.edges, pose.is_turned)) { return false }

  shared_colors =
    Set.of(ours.filter(a => theirs.any(b => a.x == b.x)).map(cell => cell.letter)).size
  follows_repeat = knows_repeat
    and ours.all(cell => cell.letter == pattern[(fixed.phase + cell.x).floor_mod(4)])
    and ours.any(a => theirs.any(b => (a.x - b.x).abs() <= 4))
  touches = ours.any(a => theirs.any(b => a.x == b.x and (a.y - b.y).abs() == 1))
  is_level = pose.y == 0 and (shared_colors == 0 or moving.edges.top or moving.edges.bottom)
  (shared_colors >= 2 or follows_repeat) and (touches or is_level)
}

test "the offers are just those of the model" (fixed: Scrap, moving: Scrap, knows_repeat: Bool) {
  var expected = List<Pose>()
  for is_turned in [false, true] {
    for x in -11..=11 {
      for y in -4..=4 {
        pose = Pose { x, y, is_turned }
        if should_offer(fixed, moving, pose, knows_repeat) { expected.push(pose) }
      }
    }
  }

  (fixed_rows, moving_rows) = (fixed.rows(), moving.rows())
  placed = laid(fixed_rows.map(row => row[..]), 0, 0, edges: fixed.edges)
  cloth = Cloth(1, sketch(moving_rows.map(row => row[..]), edges: moving.edges))
  repeat = Repeat { origin: -fixed.phase, dyes: [:red, :gold, :indigo, :gold] }
  expect matching_poses(cloth, [placed], if knows_repeat { repeat } else { none }) == expected
}
