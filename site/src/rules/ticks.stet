// The joins that a conservator has checked by eye.
import ./piece { Piece, Placement, come_within_anywhere, have_cells_within }
import ./seams { are_traced, edges_fit, fit_closely, seam_gap }

// It says where both pieces lay when it was made, so it's no tick for them anywhere else. Which of
// them comes first means nothing.
pub data Tick { a: Placement, b: Placement }

// Two pieces have a tick box if they come within 5 mm along a warp thread.
pub spec fn have_a_box(a: Piece, b: Piece) -> Bool {
  opaque

  a.id != b.id and any x in a.left()..a.right() { have_cells_within(a, b, x, 1) }
}

pub fn can_be_ticked(a: Piece, b: Piece) -> Bool {
  claim result == have_a_box(a, b)

  a.id != b.id and come_within_anywhere(a, b, seam_gap)
}

pub fn Tick.is_between(self, a: Piece, b: Piece) -> Bool {
  (@a == a.placement() and @b == b.placement()) or (@a == b.placement() and @b == a.placement())
}

pub fn Tick.involves(self, id: u32) -> Bool { @a.id == id or @b.id == id }

// Both of its pieces lie as they did, and have a tick box.
pub fn Tick.is_on(self, pieces: [Piece]) -> Bool {
  claim result == any a in pieces {
    any b in pieces {
      a.placement() == @a and b.placement() == @b and have_a_box(a, b)
    }
  }

  pieces.any(a => {
    a.placement() == @a and pieces.any(b => b.placement() == @b and can_be_ticked(a, b))
  })
}

pub fn is_ticked(a: Piece, b: Piece, ticks: [Tick]) -> Bool {
  // A tick counts from both sides, and only where both pieces lay when it was made.
  spec ours = Placement { id: a.id, pose: a.pose }
  spec theirs = Placement { id: b.id, pose: b.pose }
  claim result
    == (have_a_box(a, b)
      and (ticks.has(Tick { a: ours, b: theirs }) or ticks.has(Tick { a: theirs, b: ours })))

  ticks.any(tick => tick.is_between(a, b)) and can_be_ticked(a, b)
}

// Their edges fit or were checked by eye. Either way, both were traced.
pub spec fn is_sound_join(a: Piece, b: Piece, ticks: [Tick]) -> Bool {
  opaque

  a.shape.is_traced and b.shape.is_traced and (edges_fit(a, b) or is_ticked(a, b, ticks))
}

// Whether their join is one that could be firm.
pub fn hold_together(a: Piece, b: Piece, ticks: [Tick]) -> Bool {
  claim result == is_sound_join(a, b, ticks)

  fit_closely(a, b) or (are_traced(a, b) and is_ticked(a, b, ticks))
}
