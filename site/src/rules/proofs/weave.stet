// Ties the steps of find_repeat, which work on a list of colors, to its claims about the pieces.
part of weave

spec fn is_change(dyes: [Dye?], x: Int) -> Bool {
  1 <= x < dyes.size and dyes[x - 1] is some(before) and dyes[x] is some(after) and before != after
}

spec fn is_round_of(round: [Dye], dyes: [Dye?], period: Int) -> Bool {
  round.size == period
    and period > 0
    and (every x in 0..dyes.size { dyes[x] is none or dyes[x] == round[x % period] })
    and (every i in 0..period {
      any x in 0..dyes.size { x % period == i and dyes[x] is not none }
    })
}

spec fn is_weave_of(weave: Weave, pieces: [Piece]) -> Bool {
  -1_000_000 <= weave.left <= 1_000_000 and every x: Int { weave.dye_at(x) == seen_dye(pieces, x) }
}

proof fn rounds_explain(repeat: Repeat, weave: Weave, pieces: [Piece]) {
  require is_weave_of(weave, pieces) and repeat.origin == weave.left
  claim if explains(repeat, pieces) { is_round_of(repeat.dyes, weave.dyes, repeat.dyes.size) }
  claim if are_one_cloth(pieces) and is_round_of(repeat.dyes, weave.dyes, repeat.dyes.size) {
    explains(repeat, pieces)
  }

  prove every at in 0..weave.dyes.size { weave.dyes[at] == seen_dye(pieces, weave.left + at) }
  prove every piece in pieces {
    every i in 0..piece.shape.columns.size {
      if are_one_cloth(pieces) {
        seen_dye(pieces, piece.left() + i) == piece.shape.columns[i].dye
      }
    }
  }
}

proof fn pairs_recur(changes: Set<Int>, period: Size, weave: Weave, pieces: [Piece]) {
  require is_weave_of(weave, pieces) and every x: Int { changes.has(x) == is_change(weave.dyes, x) }
  claim has_two_pairs(changes, period) == recurs_twice(pieces, period)

  prove every x: Int {
    if changes.has(x) { changes_color(pieces, weave.left + x) }
  }

  prove every x: Int {
    if changes_color(pieces, x) {
      is_change(weave.dyes, x - weave.left) and changes.has(x - weave.left)
    }
  }

  prove every x: Int {
    if is_paired(changes, x, period) { recurs(pieces, weave.left + x, period) }
  }

  prove every x: Int {
    if recurs(pieces, x, period) { is_paired(changes, x - weave.left, period) }
  }
}

spec fn is_paired(changes: Set<Int>, x: Int, period: Int) -> Bool {
  (any here in changes { here == x }) and any there in changes { there == x + period }
}

spec fn has_two_pairs(changes: Set<Int>, period: Int) -> Bool {
  any first: Int {
    any second: Int {
      first < second and is_paired(changes, first, period) and is_paired(changes, second, period)
    }
  }
}
