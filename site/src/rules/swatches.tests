// Small studies of the fragments A, B and C, with every measure in centimeters.
import ./fragment { Fragment }
import ./piece { Placement, Pose }
import ./shape { Edges }
import ./stripes { Dye, Stripe }
import ./study { Study }
import ./tracing { Point, Tracing, rectangle }

pub type Widths = List<(Dye, F64)>

fn cells(cm: F64) -> Int { (2.0 * cm).to_int() else panic("a measure is finite") }

fn stripes_of(widths: Widths) -> List<Stripe> {
  widths.map(((dye, cm)) => Stripe { dye, width: cells(cm) })
}

fn width_mm(widths: Widths) -> Int { 5 * widths.sum(((_, cm)) => cells(cm)) }

fn through(corners: [(Int, Int)]) -> Tracing {
  Tracing { outline: corners.map(((x, y)) => Point { x, y }) }
}

pub fn traced(id: u32, name: Str, corners: [(Int, Int)], widths: Widths) -> Fragment {
  tracing = through(corners.map(((x, y)) => (10 * x, 10 * y)))
  Fragment { id, name, tracing, stripes: stripes_of(widths) }
}

// It's traced as a rectangle less a 1 cm square at its top left corner.
pub fn swatch_a(
  widths: Widths,
  edges: Edges = Edges { left: true, top: true },
  length: Int = 5,
) -> Fragment {
  (right, foot) = (width_mm(widths), 10 * length)
  tracing = through([(10, 0), (right, 0), (right, foot), (0, foot), (0, 10), (10, 10)])
  Fragment { id: 1, name: "A", tracing, stripes: stripes_of(widths), edges }
}

// It's traced as a rectangle less a 1 cm square at its bottom right corner.
pub fn swatch_b(widths: Widths, edges: Edges = Edges {}, length: Int = 5) -> Fragment {
  (right, foot) = (width_mm(widths), 10 * length)
  notch = [(right, foot - 10), (right - 10, foot - 10), (right - 10, foot)]
  tracing = through([(0, 0), (right, 0)] + notch + [(0, foot)])
  Fragment { id: 2, name: "B", tracing, stripes: stripes_of(widths), edges }
}

// It's traced as B is, and has a bottom loom end unless it's given other edges.
pub fn swatch_c(widths: Widths, edges: Edges = Edges { bottom: true }) -> Fragment {
  Fragment { ..swatch_b(widths, edges: edges), id: 3, name: "C" }
}

// It's traced as a rectangle less all but 1.5 cm of its top 2 cm, which is left at the left.
pub fn short_seam_b(widths: Widths) -> Fragment {
  right = width_mm(widths)
  tracing = through([(0, 0), (15, 0), (15, 20), (right, 20), (right, 50), (0, 50)])
  Fragment { ..swatch_b(widths), tracing }
}

// The same fragment, if it had only been measured.
pub fn measured(fragment: Fragment) -> Fragment {
  box = fragment.tracing.cells()
  outline = rectangle(5 * box.columns.size, 5 * box.length, margin: 50)
  Fragment { ..fragment, tracing: Tracing { outline } }
}

// A is the reference, and B lies 5 cm down.
pub fn joined(a: Fragment, b: Fragment, across: F64) -> Study {
  placements: List<Placement> = [
    Placement { id: a.id, pose: Pose {} },
    Placement { id: b.id, pose: Pose { x: cells(across), y: 10 } },
  ]
  Study { title: "Swatches", fragments: [a, b], placements }
}

// B's stripes, which are also A's first three.
pub fn red_gold_indigo(gold: F64 = 1.5, indigo: F64 = 2.0) -> Widths {
  [(:red, 2.0), (:gold, gold), (:indigo, indigo)]
}

pub const all_of_a: Widths = red_gold_indigo() + [(:cream, 2.0), (:brown, 3.0)]

// B's edge meets A's for only 1.5 cm.
pub fn short_seam_pair() -> Study {
  joined(swatch_a(all_of_a), short_seam_b(red_gold_indigo()), 0.0)
}

// C lies below B, and its edge fits B's.
pub fn short_seam_trio() -> Study {
  var study = short_seam_pair()
  study.record(swatch_c(red_gold_indigo()))
  study.place(3, Pose { y: 20 })
  study
}
