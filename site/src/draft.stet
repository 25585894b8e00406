// A fragment's record while it's being written, when it may be incomplete or at odds with itself.
import unicode

import ./rules/fragment { Fragment }
import ./rules/shape { Edges }
import ./rules/stripes { Dye, Stripe, StripeWidth, cells_per_cm, column_dyes, from_columns }
import ./rules/tracing { Degrees, Point, Tracing }
import ./words { cm }

pub data StripeRow { key id: Int, dye: Dye, width_cm: F64? }

pub data Draft {
  id: u32,
  name: Text,
  outline: List<Point>,
  warp: Degrees?,
  rows: List<StripeRow>,
  edges: Edges,
}

pub fn Draft.new(fragment: Fragment) -> Draft {
  Draft {
    id: fragment.id,
    name: fragment.name,
    outline: fragment.tracing.outline,
    warp: fragment.tracing.warp,
    rows: rows_of(fragment.stripes),
    edges: fragment.edges,
  }
}

fn rows_of(stripes: [Stripe]) -> List<StripeRow> {
  List.filled_by(stripes.size, id => {
    StripeRow { id, dye: stripes[id].dye, width_cm: F64(stripes[id].width) / F64(cells_per_cm) }
  })
}

// A width is never rounded, since that would quietly change which positions match.
pub fn StripeRow.stripe(self) -> Stripe? {
  cells = (try @width_cm) * F64(cells_per_cm)
  if cells != cells.round() { return none }
  Stripe { dye: @dye, width: try StripeWidth.of(try cells.to_int()) }
}

pub fn Draft.stripes(self) -> List<Stripe> { @rows.filter_map(row => row.stripe()) }
pub fn Draft.tracing(self) -> Tracing { Tracing { outline: @outline, warp: @warp else 0 } }

// Both widths are in cells, across the warp.
pub fn Draft.traced_width(self) -> Int { @tracing().cells().columns.size }
pub fn Draft.striped_width(self) -> Int { @stripes().sum(stripe => Int(stripe.width)) }

pub fn Draft.fragment(self) -> Fragment {
  Fragment {
    id: @id,
    name: unicode.trim(@name),
    tracing: @tracing(),
    stripes: @stripes(),
    edges: @edges,
  }
}

// What has to be done next before the record can join those that are `recorded`.
pub fn Draft.problem(self, recorded: [Fragment]) -> Text? {
  name = unicode.trim(@name)
  (traced, striped) = (@traced_width(), @striped_width())
  if name.is_empty() { return "Give the fragment a name." }
  if recorded.any(other => other.id != @id and other.name == name) {
    return "Another fragment is called {name}."
  }

  if @warp is none { return "Give the warp’s angle, from -180 to 180." }
  if traced == 0 { return "Trace the fragment’s outline." }
  if @rows.is_empty() { return "Add its stripes, in order." }
  if @rows.any(row => row.stripe() is none) {
    return "Give each stripe a width, in steps of 0.5 cm."
  }

  if striped != traced {
    return "The stripes add up to {cm(striped)} cm, but the tracing is {cm(traced)} cm wide."
  }

  none
}

// A color that has been used before most likely has the same width again.
pub fn Draft.add_stripe(edit self, dye: Dye) {
  id = (@rows.map(row => row.id).max() else 0) + 1
  width_cm = @rows.last_where(row => row.dye == dye)?.width_cm else 2.0
  @rows.push(StripeRow { id, dye, width_cm })
}

pub type Filling = repeat | stretch

// Whether the stripes are all in order, except that they don't add up to the tracing's width.
pub fn Draft.can_fill(self) -> Bool {
  traced = @traced_width()
  traced > 0
    and not @rows.is_empty()
    and @stripes().size == @rows.size
    and @striped_width() != traced
}

// Cuts the stripes off at the tracing's width, or makes up what's missing by repeating them all or
// by stretching the last.
pub fn Draft.fill(edit self, filling: Filling) {
  if not @can_fill() { return }
  dyes = column_dyes(@stripes())
  filled = List.filled_by(@traced_width(), x => match filling {
    :repeat => dyes[x % dyes.size]
    :stretch => dyes[min(x, dyes.size - 1)]
  })

  @rows = rows_of(from_columns(filled))
}
