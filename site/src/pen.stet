// What the pointer does to an outline on the tracing sheet.
import ./rules/tracing { Degrees, Point }

pub type Stroke = drawing | moving_corner(Size)

pub fn apart(a: Point, b: Point) -> F64 { F64(a.x - b.x).hypot(F64(a.y - b.y)) }

// A press takes hold of a corner that's within `reach`, or else adds a corner. That goes into the
// side that was pressed on, or at the end.
pub fn press(edit outline: List<Point>, at: Point, reach: F64) -> Stroke {
  if outline.min_by(corner => apart(corner, at)) is some(nearest) and apart(nearest, at) <= reach {
    return :moving_corner(outline.find(nearest) else panic("it came from the outline"))
  }

  for i in 1..outline.size {
    if distance_to_side(at, outline[i - 1], outline[i]) <= reach / 2.0 {
      outline.insert(i, at)
      return :moving_corner(i)
    }
  }

  outline.push(at)
  :drawing
}

pub fn move(edit outline: List<Point>, stroke: Stroke, to: Point, reach: F64) {
  match stroke {
    :moving_corner(i) => outline[i] = to
    :drawing => if apart(outline[outline.size - 1], to) > 1.5 * reach { outline.push(to) }
  }
}

fn distance_to_side(point: Point, from: Point, to: Point) -> F64 {
  if from == to { return apart(point, from) }
  (side_x, side_y) = (F64(to.x - from.x), F64(to.y - from.y))
  (x, y) = (F64(point.x - from.x), F64(point.y - from.y))
  along = ((x * side_x + y * side_y) / (side_x * side_x + side_y * side_y)).clamp(0.0, 1.0)
  (x - along * side_x).hypot(y - along * side_y)
}

// The direction from one point to another, clockwise from straight up.
pub fn bearing(from: Point, to: Point) -> Degrees {
  F64(to.x - from.x).atan2(F64(from.y - to.y)).to_degrees().round().to_int_clamped(-180, 180)
}
