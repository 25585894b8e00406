// Compares the offers and the repeat with a slow model that looks at one cell at a time, on small
// random tables.
import random

import ./matching { matching_poses }
import ./piece { Cutout, Piece, Pose }
import ./shape { Edges }
import ./sketches { dye_of, sketch }
import ./stripes { Dye }
import ./trial { Trial }
import ./weave { Field, Repeat, find_repeat }

// The first reads the same either way up, and the last is plain.
const patterns: List<Text> = ["RGIG", "RGI", "RG", "RRRG", "RRGICCG", "R"]

data Scrap { rows: List<Text>, edges: Edges }

fn Scrap.cutout(self) -> Cutout { Cutout(0, sketch(@rows.map(row => row[..]), edges: @edges)) }

fn Scrap.among(self, others: [Piece]) -> Trial { Trial { cutout: @cutout(), others } }

// One row and one column are whole, and the rest may have holes.
fn random_scrap(
  edit dice: random.Rng,
  pattern: Str,
  left: Int,
  is_turned: Bool,
  least_width: Int = 1,
) -> Scrap {
  (width, length) = (least_width + dice.below(5), 1 + dice.below(4))
  (whole_column, whole_row) = (dice.below(width), dice.below(length))
  var rows: List<Text> = List.filled(length, "")
  for y, edit row in rows {
    for x in 0..width {
      across = left + if is_turned { width - 1 - x } else { x }
      is_hole = x != whole_column and y != whole_row and dice.below(3) > 0
      row.push(if is_hole { '.' } else { pattern[across.floor_mod(pattern.size)] })
    }
  }

  edges = Edges {
    left: dice.below(5) == 0,
    right: dice.below(5) == 0,
    top: dice.below(4) == 0,
    bottom: dice.below(4) == 0,
  }

  Scrap { rows, edges }
}

// About one cell in three becomes fray.
fn Scrap.frayed(self, edit dice: random.Rng) -> Scrap {
  rows = @rows.map(row => {
    List
      .filled_by(row.size, x => {
        if dice.below(3) == 0 { row[x..=x].lower_ascii() } else { "{row[x..=x]}" }
      })
      .join("")
  })

  Scrap { ..self, rows }
}

data Cell { x: Int, y: Int, letter: u8, is_fray: Bool }

// A scrap where it lies, with its edges named as they're seen on the table.
data Patch { cells: List<Cell>, edges: Edges }

fn patch_of(scrap: Scrap, pose: Pose) -> Patch {
  var cells = List<Cell>()
  for y, row in scrap.rows {
    for x, letter in row.upper_ascii().bytes {
      (across, down) = if pose.is_turned {
        (row.size - 1 - x, scrap.rows.size - 1 - y)
      } else {
        (x, y)
      }

      if letter != '.' {
        cells.push(Cell { x: pose.x + across, y: pose.y + down, letter, is_fray: letter != row[x] })
      }
    }
  }

  Edges { left, right, top, bottom } = scrap.edges
  turned = Edges { left: right, right: left, top: bottom, bottom: top }
  Patch { cells, edges: if pose.is_turned { turned } else { scrap.edges } }
}

fn is_beyond(cell: Cell, edged: Patch) -> Bool {
  (edged.edges.left and edged.cells.all(it => cell.x < it.x))
    or (edged.edges.right and edged.cells.all(it => cell.x > it.x))
    or (edged.edges.top and edged.cells.all(it => cell.y < it.y))
    or (edged.edges.bottom and edged.cells.all(it => cell.y > it.y))
}

fn cells_clash(a: Cell, b: Cell) -> Bool {
  a.x == b.x and (a.letter != b.letter or (a.y == b.y and not a.is_fray and not b.is_fray))
}

fn clash(ours: Patch, theirs: Patch) -> Bool {
  ours.cells.any(a => theirs.cells.any(b => cells_clash(a, b)))
    or ours.cells.any(cell => is_beyond(cell, theirs))
    or theirs.cells.any(cell => is_beyond(cell, ours))
}

fn color_count(cells: [Cell]) -> Int { Set.of(cells.map(cell => cell.letter)).size }

fn bears_out(theirs: Patch, ours: Patch) -> Bool {
  shared = ours.cells.filter(a => theirs.cells.any(b => a.x == b.x))
  Set.of(shared.map(cell => cell.x)).size >= 10
    or color_count(shared) >= min(2, min(color_count(ours.cells), color_count(theirs.cells)))
}

fn is_in_next_round(ours: [Cell], table: [Cell], repeat: Repeat) -> Bool {
  period = repeat.dyes.size
  ours.all(cell => dye_of(cell.letter) == repeat.dyes[(cell.x - repeat.origin).floor_mod(period)])
    and not ours.any(cell => repeat.field.left is some(first) and cell.x < first)
    and not ours.any(cell => repeat.field.right is some(end) and cell.x >= end)
    and ours.any(a => table.any(b => a.x <= b.x + period))
    and ours.any(a => table.any(b => a.x >= b.x - period))
}

fn first_and_last_rows(cells: [Cell]) -> (Int, Int) {
  rows = cells.map(cell => cell.y).sorted()
  (rows[0], rows[rows.size - 1])
}

fn Patch.slid(self, down: Int) -> Patch {
  Patch { ..self, cells: @cells.map(cell => Cell { ..cell, y: cell.y + down }) }
}

fn shared_threads(ours: Patch, table: [Cell]) -> Int {
  Set.of(ours.cells.filter(a => table.any(b => a.x == b.x and a.y == b.y)).map(it => it.x)).size
}

fn is_blocked(ours: Patch, down: Int, placed: [Patch]) -> Bool {
  moved = ours.slid(down)
  placed.any(theirs => clash(moved, theirs) or shared_threads(moved, theirs.cells) > 0)
}

// Of all the places that it can slide to, this is the first from the top of those that share cells
// in the fewest threads.
fn is_loosest(ours: Patch, placed: [Patch]) -> Bool {
  var (first, last) = (0, 0)
  while first > -20 and not placed.any(theirs => clash(ours.slid(first - 1), theirs)) { first -= 1 }
  while last < 20 and not placed.any(theirs => clash(ours.slid(last + 1), theirs)) { last += 1 }
  table = placed.flat_map(patch => patch.cells)
  slides = List.filled_by(last + 1 - first, i => first + i)
  slides.min_by(down => (shared_threads(ours.slid(down), table), down)) == 0
}

fn rests(ours: Patch, placed: [Patch]) -> Bool {
  table = placed.flat_map(patch => patch.cells)
  if shared_threads(ours, table) > 0 { return is_loosest(ours, placed) }
  slides_up = ours.cells.any(a => table.any(b => a.x == b.x and b.y < a.y))
  slides_down = ours.cells.any(a => table.any(b => a.x == b.x and b.y > a.y))
  if slides_up and is_blocked(ours, -1, placed) { return true }
  if slides_down and is_blocked(ours, 1, placed) { return true }

  ((top, bottom), (table_top, table_bottom)) =
    (first_and_last_rows(ours.cells), first_and_last_rows(table))
  is_alone = not (slides_up or slides_down)
  (top == table_top and (ours.edges.top or is_alone))
    or (bottom == table_bottom and (ours.edges.bottom or (is_alone and top < table_top)))
}

fn model_offers(moving: Scrap, placed: [Patch], repeat: Repeat?) -> List<Pose> {
  table = placed.flat_map(patch => patch.cells)
  var offers = List<Pose>()
  for is_turned in [false, true] {
    for x in -35..=35 {
      stripes = patch_of(moving, Pose { x, is_turned })
      by_repeat = repeat is some(pattern) and is_in_next_round(stripes.cells, table, pattern)
      if not (by_repeat or placed.any(theirs => bears_out(theirs, stripes))) { continue }
      for y in -10..=10 {
        ours = patch_of(moving, Pose { x, y, is_turned })
        if not placed.any(theirs => clash(ours, theirs)) and rests(ours, placed) {
          offers.push(Pose { x, y, is_turned })
        }
      }
    }
  }

  offers
}

fn model_round(cells: [Cell], origin: Int) -> List<Dye>? {
  letters = Map.of(cells, cell => (cell.x, cell.letter))
  changes = letters.keys().filter(x => letters.get(x - 1) is some(before) and before != letters[x])
  for period in 1..20 {
    if changes.count(x => changes.has(x + period)) < 2 { continue }
    rounds = List.filled_by(period, i => cells.filter(cell => (cell.x - origin) % period == i))
    if rounds.all(same => color_count(same) == 1) {
      return rounds.map(same => dye_of(same[0].letter))
    }
  }

  none
}

// Tries leaving out more and more, and at each total, less on the left first.
fn model_repeat(placed: [Patch]) -> Repeat? {
  table = placed.flat_map(patch => patch.cells)
  (origin, last) = (try table.map(cell => cell.x).min(), try table.map(cell => cell.x).max())
  for total in 0..last - origin {
    for left in 0..=total {
      right = total - left
      if left > 0 and not placed.any(patch => patch.edges.left) { continue }
      if right > 0 and not placed.any(patch => patch.edges.right) { continue }
      kept = table.filter(cell => origin + left <= cell.x <= last - right)
      field = Field {
        left: if left > 0 { origin + left } else { none },
        right: if right > 0 { last + 1 - right } else { none },
      }

      return Repeat { origin, dyes: model_round(kept, origin) else continue, field }
    }
  }

  none
}

data Table { patches: List<Patch> = [], pieces: List<Piece> = [] }

// From one to four scraps, wherever the model says that they're free to lie. Now and then one is
// from another cloth.
fn random_table(edit dice: random.Rng, pattern: Str, has_fray: Bool) -> Table {
  var table = Table {}
  wanted = 1 + dice.below(4)
  for _ in 0..30 {
    pose = Pose { x: dice.below(11) - 5, y: dice.below(7) - 3, is_turned: dice.below(2) == 0 }
    source = if dice.below(8) == 0 { "CIR" } else { pattern }
    var scrap = random_scrap(edit dice, source, pose.x, pose.is_turned)
    if has_fray { scrap = scrap.frayed(edit dice) }
    patch = patch_of(scrap, pose)
    if table.patches.size == wanted or table.patches.any(other => clash(patch, other)) { continue }
    table.patches.push(patch)
    table.pieces.push(scrap.cutout().at(pose))
  }

  table
}

test "the repeat and the offers are just those of the model" (seed: u64) {
  var dice = random.new(seed)
  has_fray = each(false, true)
  for pattern in patterns {
    Table { patches, pieces } = random_table(edit dice, pattern, has_fray)
    (phase, is_turned) = (dice.below(7), dice.below(2) == 0)
    var moving = random_scrap(edit dice, pattern, phase, is_turned)
    if has_fray { moving = moving.frayed(edit dice) }

    found = model_repeat(patches)
    expect find_repeat(pieces) == found

    // Small tables often show no repeat, so the true one is tried too.
    woven = Repeat { origin: 0, dyes: pattern.bytes.map(dye_of) }
    for repeat in [found, some(woven)] {
      expect matching_poses(moving.among(pieces), repeat) == model_offers(moving, patches, repeat)
    }
  }
}

test "across a wide plain stripe, the offers are just those of the model" (seed: u64) {
  var dice = random.new(seed)
  pattern = "GI" + "R".repeat(8 + dice.below(9)) + ["IG", "CC"][dice.below(2)]
  placed = random_scrap(edit dice, pattern, 0, false, least_width: 11)
  moving = random_scrap(edit dice, pattern, pattern.size - 12, false, least_width: 11)
  expect matching_poses(moving.among([placed.cutout().at(Pose {})]), none)
    == model_offers(moving, [patch_of(placed, Pose {})], none)
}

fn random_stripes(edit dice: random.Rng, width: Int) -> Text {
  var stripes = ""
  for _ in 0..width { stripes.push("RGIC"[dice.below(4)]) }
  stripes
}

// A cloth one cell long, with borders in the field's own colors. It's cut in two, and a few threads
// may be lost at the cut.
fn bordered_table(edit dice: random.Rng, pattern: Str) -> Table {
  field = pattern.repeat(13)[..4 + dice.below(9)]
  (before, after) = (dice.below(5), dice.below(5))
  row = random_stripes(edit dice, before) + field + random_stripes(edit dice, after)
  cut = 1 + dice.below(row.size - 1)
  resumed = min(cut + dice.below(3), row.size - 1)

  var table = Table {}
  for (first, end) in [(0, cut), (resumed, row.size)] {
    is_finished = dice.below(4) > 0
    edges = Edges { left: is_finished and first == 0, right: is_finished and first > 0 }
    (scrap, pose) = (Scrap { rows: [row[first..end]], edges }, Pose { x: first - 10 })
    table.patches.push(patch_of(scrap, pose))
    table.pieces.push(scrap.cutout().at(pose))
  }

  table
}

test "whatever the borders, the repeat and the offers are just those of the model" (seed: u64) {
  var dice = random.new(seed)
  for pattern in patterns {
    Table { patches, pieces } = bordered_table(edit dice, pattern)
    found = model_repeat(patches)
    expect find_repeat(pieces) == found

    moving = random_scrap(edit dice, pattern, dice.below(7), false)
    expect matching_poses(moving.among(pieces), found) == model_offers(moving, patches, found)
  }
}
