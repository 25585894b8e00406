// Small studies of two fragments, A and B, with every measure in centimeters.
import ./fragment { Fragment }
import ./piece { Pose }
import ./shape { Edges }
import ./stripes { Dye, Stripe }
import ./study { Placement, Study }
import ./tracing { Point, Tracing, rectangle }

pub type Widths = List<(Dye, F64)>

fn cells(cm: F64) -> Int { (2.0 * cm).to_int() else panic("a measure is finite") }

fn stripes_of(widths: Widths) -> List<Stripe> {
  widths.map(((dye, cm)) => Stripe { dye, width: cells(cm) })
}

fn width_mm(widths: Widths) -> Int { 5 * widths.sum(((_, cm)) => cells(cm)) }

fn through(corners: [(Int, Int)]) -> Tracing {
  Tracing { outline: corners.map(((x, y)) => Point { x, y }) }
}

// It's traced as a rectangle less a 1 cm square at its top left corner.
pub fn swatch_a(
  widths: Widths,
  edges: Edges = Edges { left: true, top: true },
  length: Int = 5,
) -> Fragment {
  (right, foot) = (width_mm(widths), 10 * length)
  tracing = through([(10, 0), (right, 0), (right, foot), (0, foot), (0, 10), (10, 10)])
  Fragment { id: 1, name: "A", tracing, stripes: stripes_of(widths), edges }
}

// It's traced as a rectangle less a 1 cm square at its bottom right corner.
pub fn swatch_b(widths: Widths, edges: Edges = Edges {}, length: Int = 5) -> Fragment {
  (right, foot) = (width_mm(widths), 10 * length)
  notch = [(right, foot - 10), (right - 10, foot - 10), (right - 10, foot)]
  tracing = through([(0, 0), (right, 0)] + notch + [(0, foot)])
  Fragment { id: 2, name: "B", tracing, stripes: stripes_of(widths), edges }
}

// The same fragment, if it had only been measured.
pub fn measured(fragment: Fragment) -> Fragment {
  box = fragment.tracing.cells()
  outline = rectangle(5 * box.columns.size, 5 * box.length, margin: 50)
  Fragment { ..fragment, tracing: Tracing { outline } }
}

// A is the reference, and B lies 5 cm down.
pub fn joined(a: Fragment, b: Fragment, across: F64) -> Study {
  placements: List<Placement> = [
    Placement { id: a.id, pose: Pose {} },
    Placement { id: b.id, pose: Pose { x: cells(across), y: 10 } },
  ]
  Study { title: "Swatches", fragments: [a, b], placements }
}
