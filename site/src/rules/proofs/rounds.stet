// The words that the claims of rounds.stet use.
part of rounds

pub spec fn is_reading(reading: Reading, dyes: [Dye?], sides: Edges) -> Bool {
  span = reading.span
  span.first <= span.end <= dyes.size
    and (span.first == 0 or sides.left)
    and (span.end == dyes.size or sides.right)
    and is_round_of(reading.round, dyes, span, reading.round.size)
    and has_two_pairs(dyes, span, reading.round.size)
}

pub spec fn is_no_worse(best: Reading?, other: Reading) -> Bool {
  found = best else return false
  (ours, theirs) = (found.span, other.span)
  (ours.first - ours.end, ours.first, found.round.size)
    <= (theirs.first - theirs.end, theirs.first, other.round.size)
}

spec fn can_be_read(span: Span, dyes: [Dye?], sides: Edges, period: Int) -> Bool {
  (span.first == 0 or sides.left)
    and (span.end == dyes.size or sides.right)
    and shows_whole_round(dyes, span, period)
    and has_two_pairs(dyes, span, period)
}

// So only the longest unbroken spans have to be tried.
proof fn reads_wider(reading: Reading, span: Span, dyes: [Dye?], sides: Edges) {
  require is_reading(reading, dyes, sides) and holds(span, reading.span) and span.end <= dyes.size
  claim can_be_read(span, dyes, sides, reading.round.size)
}

spec fn holds(outer: Span, inner: Span) -> Bool {
  outer.first <= inner.first and inner.end <= outer.end
}

spec fn is_unbroken(dyes: [Dye?], span: Span, period: Int) -> Bool {
  every a in span.first..span.end {
    every b in span.first..span.end {
      a % period != b % period or dyes[a] is none or dyes[b] is none or dyes[a] == dyes[b]
    }
  }
}

spec fn shows_whole_round(dyes: [Dye?], span: Span, period: Int) -> Bool {
  every i in 0..period {
    any x in span.first..span.end { x % period == i and dyes[x] is not none }
  }
}

pub spec fn is_round_of(round: [Dye], dyes: [Dye?], span: Span, period: Int) -> Bool {
  round.size == period
    and period > 0
    and (every x in span.first..span.end { dyes[x] is none or dyes[x] == round[x % period] })
    and shows_whole_round(dyes, span, period)
}

pub spec fn is_change(dyes: [Dye?], x: Int) -> Bool {
  1 <= x < dyes.size and dyes[x - 1] is some(before) and dyes[x] is some(after) and before != after
}

pub spec fn is_paired(dyes: [Dye?], span: Span, x: Int, period: Int) -> Bool {
  span.first < x and x + period < span.end and is_change(dyes, x) and is_change(dyes, x + period)
}

pub spec fn has_two_pairs(dyes: [Dye?], span: Span, period: Int) -> Bool {
  any first: Int {
    any second: Int {
      first < second
        and is_paired(dyes, span, first, period)
        and is_paired(dyes, span, second, period)
    }
  }
}
