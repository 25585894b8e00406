// Ties a reading, which is of a list of colors, to the claims of find_repeat about the pieces.
part of weave

spec fn is_weave_of(weave: Weave, pieces: [Piece]) -> Bool {
  -1_000_000 <= weave.left <= 1_000_000 and every x: Int { weave.dye_at(x) == seen_dye(pieces, x) }
}

spec fn span_of(field: Field, weave: Weave) -> Span {
  end = field.right else (weave.left + weave.dyes.size)
  Span { first: (field.left else weave.left) - weave.left, end: end - weave.left }
}

// The span and the field have the same columns of the weave.
spec fn is_span_of(span: Span, field: Field, weave: Weave) -> Bool {
  span.first <= span.end <= weave.dyes.size
    and weave.left + span.first == (field.left else weave.left)
    and weave.left + span.end == (field.right else (weave.left + weave.dyes.size))
}

proof fn rounds_explain(repeat: Repeat, span: Span, weave: Weave, pieces: [Piece]) {
  require is_weave_of(weave, pieces) and repeat.origin == weave.left
  require is_span_of(span, repeat.field, weave)
  claim if explains(repeat, pieces) { is_round_of(repeat.dyes, weave.dyes, span, repeat.dyes.size) }
  claim if is_round_of(repeat.dyes, weave.dyes, span, repeat.dyes.size) { explains(repeat, pieces) }
}

proof fn pairs_recur(repeat: Repeat, span: Span, weave: Weave, pieces: [Piece]) {
  require is_weave_of(weave, pieces) and is_span_of(span, repeat.field, weave)
  claim has_two_pairs(weave.dyes, span, repeat.dyes.size) == recurs_twice(repeat, pieces)

  prove every x: Int {
    if is_paired(weave.dyes, span, x, repeat.dyes.size) { recurs(repeat, pieces, weave.left + x) }
  }

  prove every x: Int {
    if recurs(repeat, pieces, x) {
      is_paired(weave.dyes, span, x - weave.left, repeat.dyes.size)
    }
  }
}
