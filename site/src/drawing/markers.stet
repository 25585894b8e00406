// Where the numbered markers of a fragment's offers go.

pub type Spot = (F64, F64)

pub fn distance(a: Spot, b: Spot) -> F64 { (a.0 - b.0).hypot(a.1 - b.1) }

// Moves each spot down until it's `room` away from those before it, so that no marker hides
// another.
pub fn spread(wanted: [Spot], room: F64) -> List<Spot> {
  var spots = List<Spot>()
  for start in wanted {
    var spot = start
    while spots.any(other => distance(spot, other) < room) { spot.1 += room / 4.0 }
    spots.push(spot)
  }

  spots
}

expect spread([(0.0, 0.0), (0.0, 1.0), (9.0, 0.0)], 4.0) == [(0.0, 0.0), (0.0, 4.0), (9.0, 0.0)]
