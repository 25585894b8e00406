// A fragment as it lies on the table's grid, with its warp running from top to bottom. The stripes
// are in the warp, so each column of cells has one color.
import json { Json }
import ./stripes { Dye }

// Which sides are finished. The left and right are selvedges, and the others are loom ends.
pub data Edges { left: Bool = false, right: Bool = false, top: Bool = false, bottom: Bool = false }
pub Edges is Json

// An unbroken length of cloth in one column, from `top` up to but not including `bottom`.
pub data Run { top: Int, bottom: Int } where 0 <= top < bottom

// The `fray` is the part of the runs that's too near the outline to need room.
pub data Column { dye: Dye, runs: List<Run>, fray: List<Run> = [] }

pub fn has_row(runs: [Run], row: Int) -> Bool { runs.any(run => run.top <= row < run.bottom) }

pub spec fn takes_in(runs: [Run], row: Int) -> Bool {
  any run in runs { run.top <= row < run.bottom }
}

// What's left of the runs without the rows of the `cuts`, which begin `drop` rows further down.
pub fn without_rows(runs: [Run], cuts: [Run], drop: Int = 0) -> List<Run> {
  claim every row: Int {
    takes_in(result, row) == (takes_in(runs, row) and not takes_in(cuts, row - drop))
  }

  var left: List<Run> = runs
  for cut in cuts {
    left = left.flat_map(run => run.outside(cut.top + drop, cut.bottom + drop))
  }

  left
}

fn Run.outside(self, from: Int, to: Int) -> List<Run> {
  claim every row: Int {
    takes_in(result, row) == (@top <= row < @bottom and not from <= row < to)
  }

  [@between(@top, from), @between(to, @bottom)].filter_map(part => part)
}

pub fn Run.between(self, from: Int, to: Int) -> Run? {
  (top, bottom) = (max(@top, from), min(@bottom, to))
  if top < bottom { Run { top, bottom } } else { none }
}

// One that isn't traced was only measured, so nothing is known of its torn edges.
pub data Shape { columns: List<Column>, length: Size, edges: Edges, is_traced: Bool }
  where columns.all(column => column.runs.all(run => run.bottom <= length))
    and columns.all(column => column.fray.all(run => run.bottom <= length))

pub fn Shape.width(self) -> Int { @columns.size }

pub spec fn Shape.has_cell(self, x: Int, y: Int) -> Bool {
  0 <= x < @columns.size and any run in @columns[x].runs { run.top <= y < run.bottom }
}

// Some cell lies on each side of the box, so whatever is measured by the box is true of its cells.
pub spec fn Shape.fills_its_box(self) -> Bool {
  @columns.size > 0
    and @columns[0].runs.size > 0
    and @columns[@columns.size - 1].runs.size > 0
    and (any x in 0..@columns.size { @has_cell(x, 0) })
    and (any x in 0..@columns.size { @has_cell(x, @length - 1) })
}

// How many cells of cloth survive.
pub fn Shape.area(self) -> Int {
  @columns.sum(column => column.runs.sum(run => run.bottom - run.top))
}

pub fn Shape.is_one_color(self, first: Int, end: Int) -> Bool {
  claim result == every i in first..end { @columns[i].dye == @columns[first].dye }
  claim result == every i in first + 1..end { @columns[i - 1].dye == @columns[i].dye }

  @columns[first..end].all(column => column.dye == @columns[first].dye)
}

// The same fragment after a half turn, which is the only other way that its warp can line up.
pub fn Shape.turned(self) -> Shape {
  claim result.width() == @width() and result.length == @length
  claim result.is_traced == @is_traced
  claim every i in 0..@width() { result.columns[i].dye == @columns[@width() - 1 - i].dye }
  claim result.edges.left == @edges.right and result.edges.right == @edges.left
  claim result.edges.top == @edges.bottom and result.edges.bottom == @edges.top
  claim every x in 0..@width() {
    every y in 0..@length {
      result.has_cell(x, y) == @has_cell(@width() - 1 - x, @length - 1 - y)
    }
  }

  claim every x in 0..@width() {
    every y in 0..@length {
      takes_in(result.columns[x].fray, y)
        == takes_in(@columns[@width() - 1 - x].fray, @length - 1 - y)
    }
  }

  claim if @fills_its_box() { result.fills_its_box() }

  Shape {
    columns: @columns.reversed().map(column => column.upside_down(@length)),
    length: @length,
    edges: Edges { left: @edges.right, right: @edges.left, top: @edges.bottom, bottom: @edges.top },
    is_traced: @is_traced,
  }
}

pub proof fn two_turns_change_nothing(shape: Shape) {
  claim if shape.turned() returns once and once.turned() returns twice { twice == shape }
}

fn Column.upside_down(self, length: Size) -> Column {
  Column { dye: @dye, runs: flipped(@runs, length), fray: flipped(@fray, length) }
}

fn flipped(runs: [Run], length: Size) -> List<Run> {
  runs.reversed().map(run => Run { top: length - run.bottom, bottom: length - run.top })
}
