// Colors and stripes. Everything on the table is measured in cells, which are 5 mm square.
import json { Json }

pub const cell_mm = 5
pub const cells_per_cm = 2

pub table Dye | label: Str  | color: Literal {
  red         | "Red"       | "#a3302c"
  rose        | "Rose"      | "#cf7f78"
  orange      | "Orange"    | "#c8682b"
  gold        | "Gold"      | "#d9a43b"
  green       | "Green"     | "#5c7a4e"
  sky         | "Pale blue" | "#7fa3b8"
  indigo      | "Indigo"    | "#2f4a78"
  purple      | "Purple"    | "#6b3f69"
  cream       | "Cream"     | "#e9dbbb"
  tan         | "Tan"       | "#b48c5e"
  brown       | "Brown"     | "#63412c"
  black       | "Black"     | "#1d1a19"
}

// The widest stripe fills the largest tracing sheet from corner to corner.
pub type StripeWidth = Int where 1 <= it <= 600

pub data Stripe { dye: Dye, width: StripeWidth }
pub Stripe is Json

spec fn total_width(stripes: [Stripe]) -> Int { stripes.sum(stripe => stripe.width) }

// The color of each column of cells, from the first stripe to the last.
pub fn column_dyes(stripes: [Stripe]) -> List<Dye> {
  // Each stripe starts where those before it end, and has its color all the way across.
  claim result.size == total_width(stripes)
  claim every i, stripe in stripes {
    every across in 0..stripe.width { result.get(total_width(stripes[..i]) + across) == stripe.dye }
  }

  stripes.flat_map(stripe => List.filled(stripe.width, stripe.dye))
}

// Gathers neighboring columns of one color into stripes.
pub fn from_columns(dyes: [Dye]) -> List<Stripe> {
  var stripes = List<Stripe>()
  for column, dye in dyes {
    if column > 0 and dyes[column - 1] == dye {
      stripes[stripes.size - 1].width += 1
    } else {
      stripes.push(Stripe { dye, width: 1 })
    }
  }

  stripes
}
