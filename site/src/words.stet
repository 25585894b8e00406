// How the page words its measurements and findings.
import ./rules/extent { Extent }
import ./rules/stripes { cell_mm }

pub fn cm(cells: Int) -> Text {
  mm = cells * cell_mm
  (F64(mm) / 10.0).to_fixed(if mm % 10 == 0 { 0 } else { 1 })
}

pub fn size(extent: Extent) -> Text { "{cm(extent.width())} × {cm(extent.length())} cm" }

expect [cm(0), cm(1), cm(20), cm(-3)] == ["0", "0.5", "10", "-1.5"]
