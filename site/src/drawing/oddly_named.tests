// Random studies of all sizes, whose names are long and short, and wide and narrow.
import random

import ../rules/ragged { Mantle }
import ../rules/study { Study }
import ../rules/torn { random_study }

const alphabet: List<Text> = ["W", "M", "T", "-", "0", "a", "m", "i", " .", "ñ", "織"]

pub fn with_odd_names(seed: u64) -> Study {
  var dice = random.new(seed)
  mantle = Mantle { width: 20 + dice.below(30), length: 20 + dice.below(40), bands: 2, per_band: 2 }
  var study = if seed % 2 == 0 { mantle.torn(seed, most_moved: 4) } else { random_study(seed) }
  for edit fragment in study.fragments {
    name = List.filled_by(dice.below(24), _ => alphabet[dice.below(alphabet.size)]).join("")
    fragment.name = "{fragment.id}{name}"
  }

  study
}
