// A fragment at a position on the table, and how any two such pieces lie to each other. Each rule
// is stated by a spec function, a cell at a time, and the code is proved to agree with it.
import json { Json }
import ./shape { Column, Run, Shape, has_row, two_turns_change_nothing }

// No table is this large, but a saved file could hold any number.
pub type Coordinate = Int where -1_000_000 <= it <= 1_000_000

// `x` and `y` are the top left corner of the fragment's box, in cells.
pub data Pose { x: Coordinate = 0, y: Coordinate = 0, is_turned: Bool = false }
pub Pose is Json

pub data Placement { id: u32, pose: Pose }

// A fragment that's ready to be laid down either way up. The many pieces that a search tries all
// share its two shapes.
pub type Cutout {
  pub readonly key id: u32,
  pub readonly upright: Frozen<Shape>,
  pub readonly turned: Frozen<Shape>,
}
  claim @upright.fills_its_box() and @turned.fills_its_box()

pub fn Cutout.new(id: u32, shape: Shape) -> Cutout {
  proved require shape.fills_its_box()

  Cutout { id, upright: Frozen.of(shape), turned: Frozen.of(shape.turned()) }
}

pub type Piece {
  pub readonly key id: u32,
  pub readonly shape: Frozen<Shape>,
  pub readonly pose: Pose,
}
  claim @shape.fills_its_box()

pub fn Cutout.at(self, pose: Pose) -> Piece {
  Piece { id: @id, shape: if pose.is_turned { @turned } else { @upright }, pose }
}

pub fn Piece.lifted(self) -> Cutout {
  Cutout(@id, if @pose.is_turned { @shape.turned() } else { @shape.value })
}

pub spec fn Cutout.lifts_unchanged(self) -> Bool {
  every pose: Pose {
    if @at(pose).lifted() returns lifted { lifted == self }
  }
}

pub proof fn laying_keeps_the_shape(id: u32, shape: Shape, pose: Pose) {
  require shape.fills_its_box()
  claim if Cutout(id, shape).at(pose) returns piece {
    piece.id == id
      and piece.pose == pose
      and piece.shape.value == if pose.is_turned { shape.turned() } else { shape }
  }
}

// So a placed piece's alternatives are those of the fragment as it was recorded.
pub proof fn lifting_gives_the_fragment_back(id: u32, shape: Shape, pose: Pose) {
  require shape.fills_its_box()
  claim if Cutout(id, shape) returns cutout and cutout.at(pose).lifted() returns lifted {
    lifted == cutout
  }

  two_turns_change_nothing(shape)
}

pub fn Piece.placement(self) -> Placement { Placement { id: @id, pose: @pose } }

pub fn Piece.left(self) -> Int { @pose.x }
pub fn Piece.top(self) -> Int { @pose.y }
pub fn Piece.right(self) -> Int { @pose.x + @shape.columns.size }
pub fn Piece.bottom(self) -> Int { @pose.y + @shape.length }

// The piece's part of the table's column `x`.
pub fn Piece.column(self, x: Int) -> read Column { @shape.columns[x - @pose.x] }

pub spec fn covers(piece: Piece, x: Int, y: Int) -> Bool {
  piece.left() <= x < piece.right() and any run in piece.shape.columns[x - piece.left()].runs {
    piece.top() + run.top <= y < piece.top() + run.bottom
  }
}

// They differ in no thread, however far apart they lie along it.
pub spec fn have_same_colors(a: Piece, b: Piece) -> Bool {
  every i in 0..a.shape.columns.size {
    every j in 0..b.shape.columns.size {
      if a.left() + i == b.left() + j { a.shape.columns[i].dye == b.shape.columns[j].dye }
    }
  }
}

pub spec fn needs_room_at(piece: Piece, x: Int, y: Int) -> Bool {
  covers(piece, x, y) and every run in piece.shape.columns[x - piece.left()].fray {
    not piece.top() + run.top <= y < piece.top() + run.bottom
  }
}

// Any cell that both have is fray of one or the other.
pub spec fn share_only_fray(a: Piece, b: Piece) -> Bool {
  every x: Int {
    every y: Int { not (needs_room_at(a, x, y) and needs_room_at(b, x, y)) }
  }
}

// Column `x` has a cell of each piece, with at most `gap` cells between them.
pub spec fn have_cells_within(a: Piece, b: Piece, x: Int, gap: Int) -> Bool {
  any ours: Int {
    any theirs: Int {
      covers(a, x, ours) and covers(b, x, theirs) and -gap - 1 <= ours - theirs <= gap + 1
    }
  }
}

pub spec fn is_beyond_finished_edge(piece: Piece, x: Int, y: Int) -> Bool {
  edges = piece.shape.edges
  (edges.left and x < piece.left())
    or (edges.right and x >= piece.right())
    or (edges.top and y < piece.top())
    or (edges.bottom and y >= piece.bottom())
}

pub spec fn has_no_cell_beyond(piece: Piece, edged: Piece) -> Bool {
  every x: Int {
    every y: Int {
      not (covers(piece, x, y) and is_beyond_finished_edge(edged, x, y))
    }
  }
}

// The rules that aren't about color.
pub spec fn keep_clear(a: Piece, b: Piece) -> Bool {
  share_only_fray(a, b) and has_no_cell_beyond(a, b) and has_no_cell_beyond(b, a)
}

pub fn are_clear(a: Piece, b: Piece) -> Bool {
  claim result == keep_clear(a, b)

  is_within_edges(a, b) and is_within_edges(b, a) and not overlap(a, b)
}

// The columns that run through both pieces, from the first up to but not including the second.
pub fn shared_columns(a: Piece, b: Piece) -> (Int, Int) {
  first = max(a.left(), b.left())
  (first, max(first, min(a.right(), b.right())))
}

pub fn stripes_agree(a: Piece, b: Piece) -> Bool {
  claim result == have_same_colors(a, b)

  (first, end) = shared_columns(a, b)
  for x in first..end {
    if a.column(x).dye != b.column(x).dye { return false }
  }

  true
}

fn overlap(a: Piece, b: Piece) -> Bool {
  claim result == not share_only_fray(a, b)

  if a.bottom() <= b.top() or b.bottom() <= a.top() { return false }
  (first, end) = shared_columns(a, b)
  for x in first..end {
    if overlap_in(a, b, x) { return true }
  }

  false
}

fn overlap_in(a: Piece, b: Piece, x: Int) -> Bool {
  claim result == any y: Int { needs_room_at(a, x, y) and needs_room_at(b, x, y) }

  drop = b.top() - a.top()
  for ours in a.column(x).runs {
    for theirs in b.column(x).runs {
      first = max(ours.top, theirs.top + drop)
      for row in first..min(ours.bottom, theirs.bottom + drop) {
        invariant every y: Int {
          not (first <= y - a.top() < row and needs_room_at(a, x, y) and needs_room_at(b, x, y))
        }

        if not has_row(a.column(x).fray, row) and not has_row(b.column(x).fray, row - drop) {
          prove needs_room_at(a, x, a.top() + row) and needs_room_at(b, x, a.top() + row)
          return true
        }
      }
    }
  }

  false
}

// With a gap of 0 they touch, and with -1 they share a cell, which may be fray.
pub fn come_within(a: Piece, b: Piece, x: Int, gap: Int) -> Bool {
  proved require gap >= -1
  claim result == have_cells_within(a, b, x, gap)

  drop = b.top() - a.top()
  prove if a.left() <= x < a.right() and b.left() <= x < b.right() {
    every ours in a.column(x).runs {
      every theirs in b.column(x).runs {
        if theirs.top + drop - ours.bottom <= gap and ours.top - (theirs.bottom + drop) <= gap {
          covers(a, x, a.top() + nearest_row(ours, theirs.top + drop))
            and covers(b, x, b.top() + nearest_row(theirs, ours.top - drop))
            and have_cells_within(a, b, x, gap)
        }
      }
    }
  }

  a.column(x).runs.any(ours => {
    b.column(x).runs.any(theirs => {
      theirs.top + drop - ours.bottom <= gap and ours.top - (theirs.bottom + drop) <= gap
    })
  })
}

// The same, in any of the columns that they share.
pub fn come_within_anywhere(a: Piece, b: Piece, gap: Int) -> Bool {
  proved require gap >= -1
  claim result == any x: Int { have_cells_within(a, b, x, gap) }

  if b.top() - a.bottom() > gap or a.top() - b.bottom() > gap { return false }
  (first, end) = shared_columns(a, b)
  for x in first..end {
    if come_within(a, b, x, gap) { return true }
  }

  false
}

spec fn nearest_row(run: Run, row: Int) -> Int { min(max(row, run.top), run.bottom - 1) }

fn is_within_edges(piece: Piece, edged: Piece) -> Bool {
  claim result == has_no_cell_beyond(piece, edged)

  proof reaches_each_side(piece)
  edges = edged.shape.edges
  if edges.left and piece.left() < edged.left() { return false }
  if edges.right and piece.right() > edged.right() { return false }
  if edges.top and piece.top() < edged.top() { return false }
  not (edges.bottom and piece.bottom() > edged.bottom())
}

pub proof fn reaches_each_side(piece: Piece) {
  claim any y: Int { covers(piece, piece.left(), y) }
  claim any y: Int { covers(piece, piece.right() - 1, y) }
  claim any x: Int { covers(piece, x, piece.top()) }
  claim any x: Int { covers(piece, x, piece.bottom() - 1) }

  prove covers(piece, piece.left(), piece.top() + piece.column(piece.left()).runs[0].top)
  prove covers(piece, piece.right() - 1, piece.top() + piece.column(piece.right() - 1).runs[0].top)
}
