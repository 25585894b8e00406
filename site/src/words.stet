// How the page words its measurements and findings.
import ./rules/extent { Extent }
import ./rules/shape { Edges }
import ./rules/stripes { cell_mm }
import ./rules/survey { Entry }
import ./rules/certainty { Standing }

pub fn cm(cells: Int) -> Text {
  mm = cells * cell_mm
  (F64(mm) / 10.0).to_fixed(if mm % 10 == 0 { 0 } else { 1 })
}

pub fn size(extent: Extent) -> Text { "{cm(extent.width())} × {cm(extent.length())} cm" }

pub table standing_name(standing: Standing) -> Str {
  :reference => "Reference"
  :firm      => "Firm"
  :guess(_)  => "Guess"
}

pub fn status(entry: Entry) -> Text {
  if entry.placed is some(placed) { return standing_name(placed.standing) }
  if entry.offers.is_empty() {
    "No match"
  } else {
    entry.offers.size.with_noun("position", "positions")
  }
}

// What the finished edges of the firm pieces settle about the cloth's size.
pub fn limits(sides: Edges) -> Str {
  match (sides.left and sides.right, sides.top and sides.bottom) {
    (true, true) => "Finished edges fix both its width and its length."
    (true, false) => "Two selvedges fix its width. It may have been longer."
    (false, true) => "Two loom ends fix its length. It may have been wider."
    (false, false) => "It may have been both wider and longer."
  }
}

expect [cm(0), cm(1), cm(20), cm(-3)] == ["0", "0.5", "10", "-1.5"]
