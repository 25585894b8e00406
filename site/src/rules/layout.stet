// The pieces that are on the table. Everything that the page draws or measures comes from a Layout.
import ./likeness { stripes_nearly_agree }
import ./near_rule { have_nearly_the_same_colors, is_clear }
import ./piece { Piece, are_clear, has_no_cell_beyond, keep_clear }

// The first piece is the one that the others are measured from.
pub type Layout { pub readonly pieces: List<Piece> }
  claim all_keep_the_rules(@pieces)
  claim are_one_cloth(@pieces)

// Both pieces could be parts of one cloth, where they lie. Every pair has to be within the 5 mm,
// so errors can't add up.
pub spec fn keep_the_rules(a: Piece, b: Piece) -> Bool {
  have_nearly_the_same_colors(a, b) and keep_clear(a, b)
}

pub spec fn all_keep_the_rules(pieces: [Piece]) -> Bool {
  every later in 0..pieces.size {
    every earlier in 0..later { keep_the_rules(pieces[later], pieces[earlier]) }
  }
}

// The rule on finished edges is true of a piece and itself too, and so of any choice of the pieces.
pub spec fn are_one_cloth(pieces: [Piece]) -> Bool {
  every a in pieces {
    every b in pieces { has_no_cell_beyond(a, b) }
  }
}

pub fn Layout.new() -> Layout { Layout { pieces: [] } }

pub fn breaks_no_rule(piece: Piece, others: [Piece]) -> Bool {
  claim result == every other in others { keep_the_rules(piece, other) }

  others.all(other => are_clear(piece, other) and stripes_nearly_agree(piece, other))
}

pub fn lies_clear(piece: Piece, others: [Piece]) -> Bool {
  claim result == is_clear(piece, others)

  others.all(other => are_clear(piece, other))
}

// Returns false, and changes nothing, if the piece would break a rule.
pub fn Layout.add(edit self, piece: Piece) -> Bool {
  claim result == breaks_no_rule(piece, old @pieces)
  claim if result { @pieces == old @pieces + [piece] } else { identical(self, old self) }

  if not breaks_no_rule(piece, @pieces) { return false }
  @pieces.push(piece)
  true
}

pub fn has_id(pieces: [Piece], id: u32) -> Bool { pieces.any(piece => piece.id == id) }

pub fn without(pieces: [Piece], id: u32) -> List<Piece> {
  claim every piece: Piece { result.has(piece) == (pieces.has(piece) and piece.id != id) }

  pieces.filter(piece => piece.id != id)
}
