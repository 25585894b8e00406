// All that's saved: the fragments of one textile, where some of them have been placed, and which
// joins have been checked by eye.
import json { Json }
import ./fragment { Fragment }
import ./layout { Layout, breaks_no_rule, has_id, without }
import ./piece { Cutout, Piece, Placement, Pose, lifting_gives_the_fragment_back }
import ./ticks { Tick, can_be_ticked, have_a_box, is_ticked }
import ./tracing { Cells }

pub data Study {
  title: Text,
  fragments: List<Fragment>,
  placements: List<Placement> = [],
  ticks: List<Tick> = [],
}

pub Study is Json

// Searching takes longer as a layout grows, so the table is 50 m across.
const farthest_position = 5000

// Reads a saved study, and returns none unless all of its records can be shown. Its placements may
// break the rules, so call `mended` before changing it.
pub fn from_json(text: Str) -> Study? {
  study = try json.try_decode<Study>(text)
  fragments = study.fragments[..]
  is_sound =
    are_distinct(fragments.map(it => it.id)) and fragments.all(it => it.shape() is not none)
  if is_sound { study } else { none }
}

// The study with each piece lifted that's off the table, or breaks a rule with an earlier one,
// and without the ticks that then have no box.
pub fn Study.mended(self) -> Study {
  claim result.title == @title and result.fragments == @fragments
  claim every placement in result.placements { @placements.has(placement) }
  claim result.is_within_reach()
  claim result.ticks_hold() and every tick in result.ticks { @ticks.has(tick) }

  var study = Study { ..self, placements: @placements.filter(it => is_on_the_table(it.pose)) }
  study.rearrange(study.layout().pieces)
  study
}

pub fn Study.misplaced_count(self) -> Int { @placements.size - @mended().placements.size }

fn is_on_the_table(pose: Pose) -> Bool { max(pose.x.abs(), pose.y.abs()) <= farthest_position }

pub fn Study.is_within_reach(self) -> Bool { @placements.all(it => is_on_the_table(it.pose)) }

fn are_distinct(ids: [u32]) -> Bool { Set.of(ids).size == ids.size }

pub fn Study.fragment(self, id: u32) -> Fragment? {
  @fragments.first_where(fragment => fragment.id == id)
}

pub fn Study.cutout(self, id: u32) -> Cutout? {
  claim result?.upright.value == @fragment(id)?.shape()
  claim if result is some(cutout) {
    cutout.id == id
      and cutout.lifts_unchanged()
      and any fragment in @fragments { fragment.id == id }
  }

  shape = try @fragment(id)?.shape()
  cutout = Cutout(id, shape)
  prove every pose: Pose {
    if cutout.at(pose).lifted() returns lifted { lifted == cutout }
  } by {
    lifting_gives_the_fragment_back(id, shape, pose)
  }

  cutout
}

pub fn Study.unused_id(self) -> u32 {
  var id: u32 = 1
  while @fragments.any(fragment => fragment.id == id) { id += 1 }
  id
}

// It's a recorded fragment, where that was placed.
pub spec fn Study.accounts_for(self, piece: Piece) -> Bool {
  @cutout(piece.id) is some(cutout)
    and piece == cutout.at(piece.pose)
    and @placements.has(Placement { id: piece.id, pose: piece.pose })
}

// The layout is built afresh from the records, so a stale placement can't get past its rules.
pub fn Study.layout(self) -> Layout {
  claim result.pieces.all_distinct(piece => piece.id)
  claim every piece in result.pieces { @accounts_for(piece) }

  var layout = Layout()
  for placement in @placements {
    if has_id(layout.pieces, placement.id) { continue }
    cutout = @cutout(placement.id) else continue
    _ = layout.add(cutout.at(placement.pose))
  }

  layout
}

fn Study.pieces_except(self, id: u32) -> List<Piece> { without(@layout().pieces, id) }

fn Study.allows(self, id: u32, pose: Pose, others: [Piece]) -> Bool {
  @cutout(id) is some(cutout) and breaks_no_rule(cutout.at(pose), others)
}

// Both pieces of each tick lie where they did when it was made.
spec fn Study.ticks_hold(self) -> Bool {
  every tick in @ticks { @placements.has(tick.a) and @placements.has(tick.b) }
}

// It has no new tick, and has lost none but those of the fragment `id`.
spec fn Study.keeps_other_ticks(self, before: Study, id: u32) -> Bool {
  (every tick in @ticks { before.ticks.has(tick) })
    and (every tick in before.ticks { tick.involves(id) or @ticks.has(tick) })
    and if before.ticks_hold() { @ticks_hold() }
}

spec fn Study.has_no_tick_for(self, id: u32) -> Bool {
  every tick in @ticks { tick.a.id != id and tick.b.id != id }
}

// Places or moves a fragment. It does nothing if that would break a rule.
pub fn Study.place(edit self, id: u32, pose: Pose) {
  claim @fragments == old @fragments
  claim @keeps_other_ticks(old self, id)

  if not @allows(id, pose, @pieces_except(id)) { return }
  @ticks.retain(tick => [tick.a, tick.b].all(side => side.id != id or side.pose == pose))
  match @placements.find_where(placement => placement.id == id) {
    some(i) => @placements[i].pose = pose
    none => @placements.push(Placement { id, pose })
  }
}

pub fn Study.rearrange(edit self, pieces: [Piece]) {
  claim @fragments == old @fragments
  claim @ticks_hold()
  claim every tick: Tick {
    @ticks.has(tick) == ((old @ticks).has(tick) and tick.is_on(pieces))
  }

  @placements = pieces.map(piece => piece.placement())
  @ticks.retain(tick => tick.is_on(pieces))
}

// Ticks or unticks a pair. It does nothing unless they have a tick box.
pub fn Study.set_tick(edit self, id: u32, other_id: u32, is_checked: Bool) {
  // Ticking moves no piece and changes no record.
  claim identical(self, Study { ..old self, ticks: @ticks })
  claim if old @ticks_hold() { @ticks_hold() }
  claim every tick: Tick {
    (tick.involves(id) and tick.involves(other_id)) or @ticks.has(tick) == (old @ticks).has(tick)
  }

  claim every a in old @layout().pieces {
    every b in old @layout().pieces {
      if a.id == id and b.id == other_id {
        is_ticked(a, b, @ticks) == (is_checked and have_a_box(a, b))
      }
    }
  }

  pieces = @layout().pieces
  a = pieces.first_where(piece => piece.id == id) else return
  b = pieces.first_where(piece => piece.id == other_id) else return
  if not can_be_ticked(a, b) { return }
  @ticks.retain(tick => not tick.is_between(a, b))
  if is_checked { @ticks.push(Tick { a: a.placement(), b: b.placement() }) }
}

fn Study.untick_all(edit self, id: u32) { @ticks.retain(tick => not tick.involves(id)) }

pub fn Study.lift(edit self, id: u32) {
  claim @has_no_tick_for(id) and @keeps_other_ticks(old self, id)

  @placements.retain(placement => placement.id != id)
  @untick_all(id)
}

pub fn Study.delete(edit self, id: u32) {
  claim @has_no_tick_for(id) and @keeps_other_ticks(old self, id)

  @lift(id)
  @fragments.retain(fragment => fragment.id != id)
}

// Where the corner of a piece's sheet lies on the table, and which way up. That settles where each
// point of the sheet lies.
spec fn sheet_corner(pose: Pose, cells: Cells) -> (Int, Int, Bool) {
  if not pose.is_turned { return (pose.x - cells.left, pose.y - cells.top, false) }
  (pose.x + cells.columns.size + cells.left, pose.y + cells.length + cells.top, true)
}

// Adds a record or corrects one. A placed fragment is lifted if it then breaks a rule.
pub fn Study.record(edit self, fragment: Fragment) {
  claim @keeps_other_ticks(old self, fragment.id)
  claim @has_no_tick_for(fragment.id)
    or (old @fragment(fragment.id) is some(was)
      and was.tracing == fragment.tracing
      and was.stripes == fragment.stripes
      and was.edges == fragment.edges)

  // No other piece moves or is lifted.
  claim every placement: Placement {
    placement.id == fragment.id or @placements.has(placement) == (old @placements).has(placement)
  }

  // Correcting part of an outline never moves the rest of it.
  claim if old @fragment(fragment.id) is some(was) and fragment.tracing.corrects(was.tracing) {
    every after in @placements {
      after.id != fragment.id or any before in old @placements {
        before.id == fragment.id
          and sheet_corner(before.pose, was.tracing.cells())
            == sheet_corner(after.pose, fragment.tracing.cells())
      }
    }
  }

  // Once the record has changed, the layout would leave out any later piece that clashes with it.
  id = fragment.id
  others = @pieces_except(id)

  earlier = @fragment(id)
  is_only_renamed = earlier is some(was) and Fragment { ..was, name: fragment.name } == fragment
  if not is_only_renamed {
    @untick_all(id)
    if earlier is some(was) and fragment.tracing.corrects(was.tracing) {
      @hold_still(id, was.tracing.cells(), fragment.tracing.cells())
    }
  }

  match @fragments.find_where(other => other.id == id) {
    some(i) => @fragments[i] = fragment
    none => @fragments.push(fragment)
  }

  breaks_a_rule = @placements.any(it => {
    it.id == id and not (is_on_the_table(it.pose) and @allows(id, it.pose, others))
  })

  if breaks_a_rule { @lift(id) }
}

// A pose is the top left corner of a piece's box, so it has to follow that corner. If the piece is
// turned, that's the bottom right one on its sheet.
fn Study.hold_still(edit self, id: u32, was: Cells, now: Cells) {
  (left, top) = (now.left - was.left, now.top - was.top)
  (right, bottom) = (left + now.columns.size - was.columns.size, top + now.length - was.length)
  @placements = @placements.map(placement => {
    Pose { x, y, is_turned } = placement.pose
    if placement.id != id { return placement }
    (across, down) = if is_turned { (-right, -bottom) } else { (left, top) }
    Placement { id, pose: Pose { x: x + across, y: y + down, is_turned } }
  })
}
