// Parts of the weave that repeat, even if the whole of it doesn't. A join within one may be short
// of a round.
import ./extent { extent_of }
import ./layout { lies_clear, without }
import ./likeness { agrees_with_all }
import ./piece { Piece, Pose }
import ./weave { Field, find_repeat, weave_of }

// The columns from `left` up to `right` show two whole rounds or more, and aren't all one color.
// The field of a cloth with a border is a band too, however little of its second round shows.
pub data Band { left: Int, right: Int, period: Int }

pub fn find_bands(pieces: [Piece]) -> List<Band> {
  weave = weave_of(pieces)
  dyes = weave.dyes[..]
  var bands = List<Band>()
  for period in 2..=dyes.size / 2 {
    var start = 0
    for x in 0..=dyes.size - period {
      if x + period < dyes.size and dyes[x] is not none and dyes[x] == dyes[x + period] { continue }
      if x - start >= period and dyes[start..x].any(dye => dye != dyes[start]) {
        bands.push(Band { left: weave.left + start, right: weave.left + x + period, period })
      }

      start = x + 1
    }
  }

  if find_repeat(pieces) is some(repeat) and repeat.field != Field {} {
    bands.push(Band {
      left: repeat.field.left else weave.left,
      right: repeat.field.right else (weave.left + dyes.size),
      period: repeat.period(),
    })
  }

  bands
}

// Whether the piece meets the others only within a band, and is free to lie a round to one side.
pub fn could_slip(piece: Piece, pieces: [Piece], bands: [Band]) -> Bool {
  others = without(pieces, piece.id)
  extent = extent_of(others) else return false
  (first, end) = (max(piece.left(), extent.left), min(piece.right(), extent.right))
  cutout = piece.lifted()
  for band in bands {
    if first < band.left or band.right < end { continue }
    for x in [piece.left() - band.period, piece.left() + band.period] {
      if not agrees_with_all(cutout.at(Pose { ..piece.pose, x }), others) { continue }
      for y in extent.top - piece.shape.length..=extent.bottom {
        if lies_clear(cutout.at(Pose { ..piece.pose, x, y }), others) { return true }
      }
    }
  }

  false
}
