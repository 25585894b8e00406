// Where the numbered markers of a fragment's offers go.
import ../rules/extent { Extent }

pub type Spot = (F64, F64)

pub fn distance(a: Spot, b: Spot) -> F64 { (a.0 - b.0).hypot(a.1 - b.1) }

// Moves each spot down until it's `room` away from those before it, so that no marker hides
// another. One that would run off the mat goes to the nearest free spot on it.
pub fn spread(wanted: [Spot], room: F64, mat: Extent) -> List<Spot> {
  var spots = List<Spot>()
  for start in wanted {
    var spot = start
    while is_crowded(spot, spots, room) { spot.1 += room / 4.0 }
    if spot.1 > F64(mat.bottom) {
      free = grid(mat, room).filter(other => not is_crowded(other, spots, room))
      spot = free.min_by(other => distance(other, start)) else start
    }

    spots.push(spot)
  }

  spots
}

fn is_crowded(spot: Spot, others: [Spot], room: F64) -> Bool {
  others.any(other => distance(spot, other) < room)
}

fn grid(mat: Extent, room: F64) -> List<Spot> {
  step = room.ceil().to_int() else panic("a marker's size is finite")
  var spots = List<Spot>()
  for x in mat.left + step / 2..mat.right by step {
    for y in mat.top + step / 2..mat.bottom by step { spots.push((F64(x), F64(y))) }
  }

  spots
}

test "a marker moves down out of the way, or aside at the foot of the mat" {
  wanted: List<Spot> = [(0.0, 0.0), (0.0, 1.0), (9.0, 0.0)]
  mat = Extent { left: -2, top: -2, right: 12, bottom: 12 }
  expect spread(wanted, 4.0, mat) == [(0.0, 0.0), (0.0, 4.0), (9.0, 0.0)]
  expect spread(wanted, 4.0, Extent { ..mat, bottom: 2 }) == [(0.0, 0.0), (4.0, 0.0), (9.0, 0.0)]
}
