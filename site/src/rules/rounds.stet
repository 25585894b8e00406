// Reads a repeating round of colors from a row of columns, some of whose colors aren't known. The
// columns are counted from the row's start, and so are the rounds, even if a border is left out.
import ./shape { Edges }
import ./stripes { Dye }

part proofs/rounds

// A pattern counts as repeating once a whole stripe, with both its neighbors, has come round again.
const least_recurring_changes = 2

// The columns from `first` up to but not including `end`.
pub data Span { first: Size, end: Size }

// The row repeats `round` all through `span`, and the rest of it is border.
pub data Reading { span: Span, round: List<Dye> }

// The reading that leaves out least, then least on the left, and then has the shortest round.
pub fn best_reading(dyes: [Dye?], sides: Edges) -> Reading? {
  claim if result is some(found) { is_reading(found, dyes, sides) }
  claim every other: Reading {
    if is_reading(other, dyes, sides) { is_no_worse(result, other) }
  }

  changes = color_changes(dyes)
  var best: Reading? = none
  for period in 2..dyes.size {
    invariant if best is some(found) {
      is_reading(found, dyes, sides) and found.round.size < period
    }

    invariant every other: Reading {
      if is_reading(other, dyes, sides) and other.round.size < period { is_no_worse(best, other) }
    }

    found = best_with_period(dyes, changes, sides, period) else continue
    if found.span == Span { first: 0, end: dyes.size } { return found }
    if found.span.beats(best) { best = found }
  }

  best
}

fn Span.beats(self, best: Reading?) -> Bool {
  rival = best?.span else return true
  (width, rival_width) = (Int(@end) - @first, Int(rival.end) - rival.first)
  width > rival_width or (width == rival_width and @first < rival.first)
}

fn best_with_period(dyes: [Dye?], changes: Set<Int>, sides: Edges, period: Size) -> Reading? {
  proved require period > 0 and every x: Int { changes.has(x) == is_change(dyes, x) }
  claim if result is some(found) {
    is_reading(found, dyes, sides) and found.round.size == period
  }

  claim every other: Reading {
    if is_reading(other, dyes, sides) and other.round.size == period { is_no_worse(result, other) }
  }

  recurring = changes.keys().filter(x => changes.has(x + period))
  spans = unbroken_spans(dyes, period)
  var best: Reading? = none
  for done, span in spans {
    invariant if best is some(found) {
      is_reading(found, dyes, sides) and found.round.size == period
    }

    invariant every tried in spans[..done] {
      if can_be_read(tried, dyes, sides, period) { not tried.beats(best) }
    }

    if (span.first > 0 and not sides.left) or (span.end < dyes.size and not sides.right) {
      continue
    }

    if not span.beats(best) or not come_round_again(dyes, recurring, span, period) { continue }
    best = Reading { span, round: folded(dyes, span, period) else continue }
  }

  prove every other: Reading {
    if is_reading(other, dyes, sides) and other.round.size == period { is_no_worse(best, other) }
  } by {
    prove is_unbroken(dyes, other.span, period)
    if spans.first_where(span => holds(span, other.span)) is some(span) {
      prove can_be_read(span, dyes, sides, period) by { reads_wider(other, span, dyes, sides) }
    }
  }

  best
}

// The longest spans in which no two columns that are whole rounds apart differ in color. Most are
// barely a round long, with no room for two changes of color to recur, and those are left out.
fn unbroken_spans(dyes: [Dye?], period: Size) -> List<Span> {
  proved require period > 0
  claim every span in result {
    span.first <= span.end <= dyes.size and is_unbroken(dyes, span, period)
  }

  claim every other: Span {
    if other.first + period + 2 < other.end <= dyes.size and is_unbroken(dyes, other, period) {
      any span in result { holds(span, other) }
    }
  }

  var spans = List<Span>(), first: Size = 0

  // The last column with a known color, at each place in the round.
  var latest: List<Size?> = List.filled(period, none)
  for x, dye in dyes {
    invariant every i in 0..period {
      if latest[i] is some(at) { at < x and at % period == i and dyes[at] is not none }
    }

    invariant every at in 0..x {
      dyes[at] is none or (latest[at % period] is some(last) and at <= last)
    }

    if dye is none { continue }
    if latest[x % period] is some(earlier) and earlier >= first and dyes[earlier] != dye {
      if first + period + 2 < x { spans.push(Span { first, end: x }) }
      first = earlier + 1
    }

    latest[x % period] = x
  }

  spans.push(Span { first, end: dyes.size })
  spans
}

fn come_round_again(dyes: [Dye?], recurring: [Int], span: Span, period: Size) -> Bool {
  proved require recurring.all_distinct(x => x) and every x: Int {
    recurring.has(x) == (is_change(dyes, x) and is_change(dyes, x + period))
  }

  claim result == has_two_pairs(dyes, span, period)

  inside = recurring.filter(x => span.first < x and x + period < span.end)
  prove if inside.size >= 2 {
    inside[0] != inside[1]
      and is_paired(dyes, span, inside[0], period)
      and is_paired(dyes, span, inside[1], period)
  }

  inside.size >= least_recurring_changes
}

fn color_changes(dyes: [Dye?]) -> Set<Int> {
  claim every x: Int { result.has(x) == is_change(dyes, x) }

  var changes = Set<Int>()
  for x in 1..dyes.size {
    if dyes[x - 1] is some(before) and dyes[x] is some(after) and before != after { changes.add(x) }
  }

  changes
}

// Lays the span's rounds on each other. Returns none if they leave a gap.
fn folded(dyes: [Dye?], span: Span, period: Size) -> List<Dye>? {
  proved require period > 0
    and span.first <= span.end <= dyes.size
    and is_unbroken(dyes, span, period)
  claim if result is some(found) { is_round_of(found, dyes, span, period) }
  claim if shows_whole_round(dyes, span, period) { result is not none }

  var round: List<Dye?> = List.filled(period, none)
  for x in span.first..span.end {
    invariant every at in span.first..x { dyes[at] is none or dyes[at] == round[at % period] }
    invariant every i in 0..period {
      round[i] is none or any at in span.first..x { at % period == i and dyes[at] == round[i] }
    }

    if dyes[x] is some(dye) { round[x % period] = dye }
  }

  if round.has(none) { none } else { round.filter_map(dye => dye) }
}
