// Dragging a fragment. Wherever it's let go on the table, it snaps to its nearest offer.
import page
import extra/sortable/dragging
import widgets/toasts

import ./bench
import ./drawing/markers { Spot, distance }
import ./drawing/paths { center_of }
import ./rules/piece { Piece, Pose }

live drag = dragging.drag<u32>(
  on.lift: pick_up(value),
  on.follow: follow(),
  on.drop: put_down(),
  on.cancel: let_go(),
)

var held: u32? = none
pub live is_holding = @held is not none

var is_from_table = false

// From the pointer to the center of the fragment, in cells.
var grip: Spot = (0.0, 0.0)

// Where the center of the held fragment is, while it's over the table.
pub var center: Spot? = none

pub fn press_in_tray(id: u32, press: PointerEvent) {
  (@is_from_table, @grip) = (false, (0.0, 0.0))
  @drag.begin(id, press.handle)
}

// Fingers are left to pan and pinch the table.
pub fn press_on_table(piece: Piece, press: PointerEvent) {
  if press.touch { return }
  (x, y) = to_cells(press.client_x, press.client_y) else return
  middle = center_of(piece)
  (@is_from_table, @grip) = (true, (middle.0 - x, middle.1 - y))
  @drag.begin(piece.id, press.handle)
  press.stop_propagation()
}

fn to_cells(window_x: F64, window_y: F64) -> Spot? {
  drawn = try page.rect("#table .mat")
  mat = bench.framing.mat
  scale = F64(mat.width()) / drawn.width
  (F64(mat.left) + (window_x - drawn.x) * scale, F64(mat.top) + (window_y - drawn.y) * scale)
}

fn is_over(selector: Str) -> Bool {
  box = page.rect(selector) else return false
  0.0 <= @drag.pointer.x - box.x <= box.width and 0.0 <= @drag.pointer.y - box.y <= box.height
}

fn pick_up(id: u32) {
  @held = id
  bench.select(id)
  follow()
}

fn follow() {
  pointer = if is_over(".worktable") { to_cells(@drag.pointer.x, @drag.pointer.y) } else { none }
  (across, down) = @grip
  @center = pointer.map(((x, y)) => (x + across, y + down))
  bench.preview(nearest_pose())
}

fn nearest_pose() -> Pose? {
  spot = try @center
  if bench.findings.pieces.is_empty() { return Pose {} }
  entry = try bench.findings.entry(try @held)
  entry.offers.min_by(offer => distance(center_of(offer.piece), spot))?.piece.pose
}

fn put_down() {
  id = @held else return
  if is_over(".tray") {
    if @is_from_table { bench.lift(id) }
  } else if nearest_pose() is some(pose) {
    bench.place(id, pose)
  } else if @center is not none {
    toasts.show("{bench.findings.name_of(id)} has no position to snap to.")
  }

  let_go()
}

pub fn let_go() {
  @drag.stop()
  (@held, @center) = (none, none)
  bench.preview(none)
}
