// How much of the table a picture shows.
import ../rules/extent { Extent, extent_of }
import ../rules/piece { Piece }

const least_width = 100
const least_length = 60

// `pen` is the unit for lettering and lines, so that they look the same whatever the cloth's size.
// `cloth` is the smallest cloth, whose top left corner is the zero of both rulers.
pub data Frame { mat: Extent, cloth: Extent, pen: F64 }

// The mat has room for the placed pieces, and for `more` that might be shown beside them.
pub fn Frame.new(placed: [Piece], more: [Piece], lettering: F64 = 1.0) -> Frame {
  empty = Extent { left: 0, top: 0, right: least_width, bottom: least_length }
  shown = extent_of(placed + more) else empty
  (width, length) = (max(shown.width(), least_width), max(shown.length(), least_length))
  span = max(width, length * 3 / 2)
  (across, down) =
    ((width - shown.width()) / 2 + span / 40, (length - shown.length()) / 2 + span / 40)
  mat = Extent {
    left: shown.left - across,
    top: shown.top - down,
    right: shown.right + across,
    bottom: shown.bottom + down,
  }

  Frame { mat, cloth: extent_of(placed) else empty, pen: lettering * F64(span) / 150.0 }
}

// The positions from `low` to `high` that are a whole number of steps from `zero`.
pub fn graduations(low: Int, high: Int, zero: Int, step: Int) -> List<Int> {
  var found = List<Int>()
  for n in (low - zero).ceil_div(step)..=(high - zero).floor_div(step) {
    found.push(zero + n * step)
  }

  found
}

// How many cells there are between the numbers on a ruler.
pub fn Frame.ruler_step(self) -> Int {
  [10, 20, 40, 100, 200].first_where(step => F64(step) >= 11.0 * @pen) else 1000
}

pub fn Frame.columns_every(self, step: Int) -> List<Int> {
  graduations(@mat.left, @mat.right, @cloth.left, step)
}

pub fn Frame.rows_every(self, step: Int) -> List<Int> {
  graduations(@mat.top, @mat.bottom, @cloth.top, step)
}

// Lines at every `step`, which run in from the top for `down` and in from the left for `across`.
pub fn Frame.lines(self, step: Int, across: F64, down: F64) -> Text {
  from_top = @columns_every(step).map(x => "M{x} {@mat.top}v{down}")
  from_left = @rows_every(step).map(y => "M{@mat.left} {y}h{across}")
  (from_top + from_left).join("")
}

expect graduations(-8, 23, 3, 10) == [-7, 3, 13, 23]
