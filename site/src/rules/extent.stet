// The smallest cloth that some pieces could have come from, where they lie.
import ./piece { Piece }
import ./shape { Edges }

pub data Extent { left: Int, top: Int, right: Int, bottom: Int }

pub fn Extent.width(self) -> Int { @right - @left }
pub fn Extent.length(self) -> Int { @bottom - @top }

pub fn box_of(piece: Piece) -> Extent {
  Extent { left: piece.left(), top: piece.top(), right: piece.right(), bottom: piece.bottom() }
}

pub fn Extent.including(self, piece: Piece) -> Extent {
  Extent {
    left: min(@left, piece.left()),
    top: min(@top, piece.top()),
    right: max(@right, piece.right()),
    bottom: max(@bottom, piece.bottom()),
  }
}

pub fn extent_of(pieces: [Piece]) -> Extent? {
  claim (result is none) == pieces.is_empty()
  claim if result is some(extent) { holds_all(extent, pieces) and is_tight(extent, pieces) }

  var extent = box_of(try pieces.first())
  for piece in pieces { extent = extent.including(piece) }

  extent
}

// The sides of the cloth that some piece has a finished edge for.
pub fn finished_sides(pieces: [Piece]) -> Edges {
  Edges {
    left: pieces.any(piece => piece.shape.edges.left),
    right: pieces.any(piece => piece.shape.edges.right),
    top: pieces.any(piece => piece.shape.edges.top),
    bottom: pieces.any(piece => piece.shape.edges.bottom),
  }
}

pub spec fn holds_all(extent: Extent, pieces: [Piece]) -> Bool {
  every piece in pieces {
    extent.left <= piece.left()
      and piece.right() <= extent.right
      and extent.top <= piece.top()
      and piece.bottom() <= extent.bottom
  }
}

// Some piece reaches each side, so no smaller cloth would hold them all.
pub spec fn is_tight(extent: Extent, pieces: [Piece]) -> Bool {
  pieces.any(piece => piece.left() == extent.left)
    and pieces.any(piece => piece.right() == extent.right)
    and pieces.any(piece => piece.top() == extent.top)
    and pieces.any(piece => piece.bottom() == extent.bottom)
}
