import ./sample
import ./search { Search }
import ./shape { Edges }
import ./stripes { column_dyes, from_columns }
import ./survey { Survey }
import ./swatches { joined, red_gold_indigo, short_seam_trio, swatch_a, swatch_b }
import ./torn { random_study, with_random_ticks }
import ./tracing { Point, Tracing }

fn placed_ids(study: Study) -> List<u32> { study.layout().pieces.map(piece => piece.id) }

test "the sample's fragments go back where they were torn from, but the stray one doesn't" {
  var study = sample.study()
  for id in u32(5)..=10 { study.place(id, sample.true_pose(id)) }
  expect placed_ids(study) == [1, 2, 3, 4, 5, 6, 7, 8, 9]
}

test "a move that would break a rule changes nothing" {
  var study = sample.study()
  study.place(each(4, 5, 99), Pose {})
  expect study == sample.study()
}

test "a corrected record stays on the table only if it breaks no rule" {
  var study = sample.study()
  var fragment = Fragment { ..study.fragments[1], name: "Renamed" }
  study.record(fragment)
  expect placed_ids(study) == [1, 2, 3, 4]
  fragment.stripes[0].dye = :purple
  study.record(fragment)
  expect placed_ids(study) == [1, 3, 4] and study.placements.size == 3
}

test "a corrected record is lifted even if it clashes only with pieces that were placed after it" {
  var study = sample.study()
  var fragment = copy study.fragments[0]
  fragment.stripes[0].dye = :purple
  study.record(fragment)
  expect placed_ids(study) == [2, 3, 4] and from_json(json.encode(study))?.mended() == study
}

test "a corrected or saved piece stays if it's within 5 mm of the others" {
  a = swatch_a(red_gold_indigo() + [(:cream, 2.0)])
  (gold, placed) = each((0.5, 1), (1.0, 2), (2.0, 2), (2.5, 1))
  b = swatch_b(red_gold_indigo(gold: gold, indigo: 3.5 - gold))
  var study = joined(a, swatch_b(red_gold_indigo()), 0.0)
  study.record(b)
  expect study.placements.size == placed and study == joined(a, b, 0.0).mended()
}

test "a deleted fragment leaves no placement for a new one to inherit" {
  var study = sample.study()
  fragment = copy study.fragments[1]
  study.delete(2)
  study.record(Fragment { ..fragment, id: study.unused_id() })
  expect placed_ids(study) == [1, 3, 4]
}

test "a study reads back as it was saved" {
  expect from_json(json.encode(sample.study()))?.mended() == sample.study()
  expect from_json(each("", "[]", `{"title": "Notes"}`)) is none
}

test "a saved piece that breaks a rule is lifted, and the rest stay" {
  var study = sample.study(), expected = sample.study()
  match each(0..3) {
    0 => {
      study.placements[1].pose.y = 0
      expected.lift(2)
    }
    1 => {
      study.placements[3].pose.x = 999_999
      expected.lift(4)
    }
    else => study.placements.push(Placement { id: 4, pose: Pose { x: 131 } })
  }

  expect from_json(json.encode(study))?.mended() == expected
}

test "a saved study with a damaged record isn't read" {
  var study = sample.study()
  if each(false, true) { study.fragments[9].id = 9 } else { study.fragments[9].stripes.clear() }
  expect from_json(json.encode(study)) is none
}

test "a fragment is on the table once, even if it has two placements" {
  var study = sample.study()
  study.placements.push(Placement { id: 4, pose: Pose { x: 131 } })
  expect placed_ids(study) == [1, 2, 3, 4]
}

type Id = u32 where 1 <= it <= 7
type Near = Int where -2 <= it <= 12

type Change =
  | place(Id, Near, Near, Bool)
  | lift(Id)
  | delete(Id)
  | copy_record(from: Id, to: Id)
  | tick(Id, Id, Bool)

test "a study reads back after any changes" (seed: u64, changes: List<Change>) {
  var study = with_random_ticks(random_study(seed, is_uneven: each(false, true)), seed)
  for change in changes {
    match change {
      :place(id, x, y, is_turned) => study.place(id, Pose { x, y, is_turned })
      :lift(id) => study.lift(id)
      :delete(id) => study.delete(id)
      :tick(id, other, is_checked) => study.set_tick(id, other, is_checked)
      :copy_record(from, to) =>
        study.record(Fragment { ..(study.fragment(from) else continue), id: to })
    }

    expect from_json(json.encode(study))?.mended() == study
  }
}

type Step =
  | take_offer(Id, u8)
  | search
  | lift(Id)
  | delete(Id)
  | rename(Id)
  | turn_edge(Id)
  | tick(Id, Id, Bool)

fn take_step(edit study: Study, step: Step) {
  match step {
    :take_offer(id, choice) => {
      poses = Survey(study).entry(id)?.offers.map(offer => offer.piece.pose) else []
      if not poses.is_empty() { study.place(id, poses[Int(choice) % poses.size]) }
    }
    :search => {
      var search = Search(Survey(study))
      while search.step() {}
      study.rearrange(search.best)
    }
    :lift(id) => study.lift(id)
    :delete(id) => study.delete(id)
    :rename(id) => study.record(Fragment { ..(study.fragment(id) else return), name: "Renamed" })
    :turn_edge(id) => {
      var fragment = copy (study.fragment(id) else return)
      fragment.edges.left = not fragment.edges.left
      study.record(fragment)
    }
    :tick(id, other, is_checked) => study.set_tick(id, other, is_checked)
  }
}

// Where a piece lies, and all of its record but the name. It's none if it isn't placed.
fn state_of(study: Study, id: Int) -> (Pose, Fragment)? {
  placement = try study.placements.first_where(it => it.id == id)
  (placement.pose, Fragment { ..(try study.fragment(placement.id)), name: "" })
}

fn cells_of(study: Study, id: Int) -> List<(Int, Int)> {
  piece = study.layout().pieces.first_where(it => it.id == id) else return []
  var cells = List<(Int, Int)>()
  for x in piece.left()..piece.right() {
    for run in piece.column(x).runs {
      for y in run.top..run.bottom { cells.push((x, piece.top() + y)) }
    }
  }

  cells
}

fn model_has_box(study: Study, pair: (Int, Int)) -> Bool {
  theirs = cells_of(study, pair.1)
  pair.0 != pair.1
    and cells_of(study, pair.0).any(((x, y)) => [-2, -1, 1, 2].any(by => theirs.has((x, y + by))))
}

test "a tick lasts just until it's unticked, or one of its pieces moves or is corrected" (
  seed: u64,
  steps: List<Step>,
) {
  var study = with_random_ticks(random_study(seed, is_uneven: each(false, true)), seed)
  var expected = ticked_pairs(study)
  for step in steps {
    before = copy study
    take_step(edit study, step)
    expected.retain(((a, b)) => [a, b].all(id => state_of(study, id) == state_of(before, id)))
    if step is :tick(id, other, is_checked) {
      pair = (Int(min(id, other)), Int(max(id, other)))
      expected.retain(it => it != pair)
      if is_checked and model_has_box(study, pair) { expected.push(pair) }
    }

    expect ticked_pairs(study) == expected.sorted()
  }
}

test "wherever a saved study says that its pieces lie, its records are read" (
  seed: u64,
  far: List<Placement>,
  near: List<(Id, Near, Near)>,
) {
  sound = random_study(seed)
  var study = copy sound
  study.placements += far + near.map(((id, x, y)) => Placement { id, pose: Pose { x, y } })
  expect from_json(json.encode(study))?.fragments == study.fragments

  mended = study.mended()
  expect mended.placements[..sound.placements.size] == sound.placements
  expect mended.layout().pieces.size == mended.placements.size
}

fn ticked_pairs(study: Study) -> List<(Int, Int)> {
  pairs = study.ticks.map(tick => (Int(min(tick.a.id, tick.b.id)), Int(max(tick.a.id, tick.b.id))))
  pairs.sorted()
}

fn ticked_trio() -> Study {
  var study = short_seam_trio()
  study.set_tick(2, 1, true)
  study.set_tick(2, 3, true)
  study
}

test "a tick belongs to the pair, whichever side it's set from" {
  var study = ticked_trio()
  (id, other) = each((u32(1), u32(2)), (u32(2), u32(1)))
  study.set_tick(id, other, true)
  expect ticked_pairs(study) == [(1, 2), (2, 3)]
  study.set_tick(other, id, false)
  expect ticked_pairs(study) == [(2, 3)]
}

test "only two placed pieces within 5 mm along a warp thread can be ticked" {
  var study = short_seam_trio()
  study.lift(3)
  (x, y, count) = each((0, 10, 1), (0, 11, 1), (0, 12, 0), (21, 0, 0))
  study.place(2, Pose { x, y })
  expect study.placements[1].pose == Pose { x, y }
  for other in u32(1)..=4 { study.set_tick(1, other, true) }
  expect study.ticks.size == count
}

test "a tick goes with either of its pieces, and doesn't come back with it" {
  var study = ticked_trio()
  match each(0..4) {
    0 => study.lift(3)
    1 => study.delete(3)
    2 => study.place(3, Pose { y: 21 })
    else => {
      pieces = study.layout().pieces
      study.rearrange(pieces[..2] + [pieces[2].lifted().at(Pose { y: 21 })])
    }
  }

  study.record(short_seam_trio().fragments[2])
  study.place(3, Pose { y: 20 })
  expect ticked_pairs(study) == [(1, 2)] and study.placements == short_seam_trio().placements
}

test "ticks stay through a renaming, a refused move, and a move to the same place" {
  var study = ticked_trio()
  match each(0..4) {
    0 => study.record(Fragment { ..study.fragments[1], name: "Renamed" })
    1 => study.place(2, Pose {})
    2 => study.place(2, Pose { y: 10 })
    else => study.rearrange(study.layout().pieces.reversed())
  }

  expect ticked_pairs(study) == [(1, 2), (2, 3)]
}

test "any other correction takes a piece's ticks, even if it changes no cell" {
  var study = ticked_trio()
  var fragment = copy study.fragments[0]
  match each(0..4) {
    0 => fragment.edges.left = false
    1 => fragment.stripes[4].dye = :purple
    2 => fragment.tracing.outline[0].x += 1
    else => fragment.tracing.warp = 1
  }

  study.record(fragment)
  expect ticked_pairs(study) == [(2, 3)] and placed_ids(study) == [1, 2, 3]
}

test "a study that was saved before there were ticks opens with none" {
  older = json.encode(short_seam_trio()).replace(`,"ticks":[]`, "")
  expect not older.contains("ticks") and from_json(older)?.mended() == short_seam_trio()
}

test "a saved tick is dropped if its pair has no box, or lies elsewhere" {
  var study = ticked_trio()
  (a, c) = (copy study.placements[0], copy study.placements[2])
  study.ticks.push(Tick { a, b: each(a, c, Placement { ..c, id: 9 }) })
  match each(0..3) {
    0 => study.placements.truncate(2)
    1 => study.placements[2].pose.y = 19
    else => study.placements[2].pose.y = 21
  }

  expect from_json(json.encode(study)).map(it => ticked_pairs(it.mended())) == [(1, 2)]
}

type Trim = Int where 0 <= it <= 1

// How many cells to take off each side of an outline, as it's seen on its sheet.
data Trims { left: Trim, right: Trim, top: Trim, bottom: Trim }

fn Trims.opposite(self) -> Trims {
  Trims { left: @right, right: @left, top: @bottom, bottom: @top }
}

// It loses its finished edges too, so it breaks no rule where it lay.
fn trimmed(fragment: Fragment, trims: Trims) -> Fragment? {
  Tracing { outline, warp } = fragment.tracing
  (xs, ys) = (outline.map(point => point.x), outline.map(point => point.y))
  (left, right) = ((try xs.min()) + 5 * trims.left, (try xs.max()) - 5 * trims.right)
  (top, bottom) = ((try ys.min()) + 5 * trims.top, (try ys.max()) - 5 * trims.bottom)
  if left >= right or top >= bottom { return none }

  inside = outline.map(it => Point { x: it.x.clamp(left, right), y: it.y.clamp(top, bottom) })
  (dyes, lost) = (column_dyes(fragment.stripes), if warp == 0 { trims } else { trims.opposite() })
  stripes = from_columns(dyes[lost.left..dyes.size - lost.right])
  smaller = Fragment {
    ..fragment,
    tracing: Tracing { outline: inside, warp },
    stripes,
    edges: Edges {},
  }

  if smaller.shape() is not none and inside.any(it => outline.has(it)) { smaller } else { none }
}

test "trimming any sides of a piece takes just those cells, and restoring them puts it back" (
  seed: u64,
  trims: Trims,
) {
  before = random_study(seed)
  for piece in before.layout().pieces {
    whole = before.fragment(piece.id) else panic("a piece has a record")
    var study = copy before
    study.record(trimmed(whole, trims) else continue)

    lost = if piece.pose.is_turned == (whole.tracing.warp == 180) {
      trims
    } else {
      trims.opposite()
    }

    expect cells_of(study, piece.id) == cells_of(before, piece.id).filter(((x, y)) => {
      piece.left() + lost.left <= x < piece.right() - lost.right
        and piece.top() + lost.top <= y < piece.bottom() - lost.bottom
    })

    expect without(study.layout().pieces, piece.id) == without(before.layout().pieces, piece.id)
    study.record(whole)
    expect study == before
  }
}

// A's top is trimmed by 5 mm, and it loses its loom end.
fn with_lower_top(take a: Fragment) -> Fragment {
  for i in 0..2 { a.tracing.outline[i].y += 5 }
  a.edges.top = false
  a
}

test "a piece keeps its box's corner if no corner of its outline is kept, or its warp changes" {
  var study = short_seam_trio()
  var a = with_lower_top(study.fragments[0])
  if each(false, true) {
    for edit point in a.tracing.outline { point.x += 50 }
  } else {
    a.tracing.warp = 1
  }

  study.record(a)
  expect study.placements == short_seam_trio().placements
}

test "a corrected piece is lifted if it would then overlap another, or be off the table" {
  var study = short_seam_trio()
  var c = copy study.fragments[2]
  if each(false, true) {
    for edit point in study.fragments[2].tracing.outline { point.y += 5 }
    for edit point in c.tracing.outline[2..] { point.y += 5 }
  } else {
    for edit placement in study.placements { placement.pose.y += 4980 }
    c = with_lower_top(c)
  }

  study.record(c)
  expect placed_ids(study) == [1, 2] and study.placements.size == 2 and study.fragment(3) == c
}
