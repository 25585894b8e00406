// The table of measurements that goes with the mounting diagram.
import fields

import ./rules/extent { box_of, extent_of }
import ./rules/likeness { difference }
import ./rules/piece { Piece }
import ./rules/stripes { cells_per_cm }
import ./rules/survey { Join, Survey }
import ./words

// `across` and `down` are in centimeters, from the top left corner of the smallest cloth.
pub data Line {
  id: u32,
  name: Text,
  standing: Text,
  across: F64,
  down: F64,
  size: Text,
  firm_joins: Text,
  guessed_joins: Text,
  difference: Text,
  reason: Text,
}

pub Line is fields.Fields

pub fn lines_of(survey: Survey) -> List<Line> {
  claim every line in result {
    any entry in survey.entries {
      entry.id == line.id
        and entry.name == line.name
        and (line.standing == "Firm") == (entry.placed?.standing == :firm)
        and (line.standing == "Guess") == survey.is_guess(entry.id)
    }
  }

  cloth = extent_of(survey.pieces) else return []
  joins = survey.joins()
  survey.entries.filter_map(entry => {
    placed = try entry.placed
    piece = placed.piece
    Line {
      id: entry.id,
      name: entry.name,
      standing: words.standing_name(placed.standing),
      across: F64(piece.left() - cloth.left) / F64(cells_per_cm),
      down: F64(piece.top() - cloth.top) / F64(cells_per_cm),
      size: words.size(box_of(piece)) + if piece.pose.is_turned { ", turned" } else { "" },
      firm_joins: partners(entry.id, joins.filter(join => join.is_firm), survey),
      guessed_joins: partners(entry.id, joins.filter(join => not join.is_firm), survey),
      difference: difference_of(piece, survey),
      reason: if placed.standing is :guess(_) { words.advice(entry, survey) } else { "" },
    }
  })
}

fn difference_of(piece: Piece, survey: Survey) -> Text {
  names = survey.names_unlike(piece)
  if names.is_empty() { return "–" }
  "{words.cm(difference(piece, survey.pieces))} cm from {names.join(", ")}"
}

fn partners(id: u32, joins: [Join], survey: Survey) -> Text {
  own = joins.filter(join => join.a.id == id or join.b.id == id)
  if own.is_empty() { return "–" }
  named = own.map(join => {
    (survey.name_of(if join.a.id == id { join.b.id } else { join.a.id }), join.is_by_eye)
  })

  named.sorted()
    .map(((name, is_by_eye)) => if is_by_eye { "{name} (by eye)" } else { name })
    .join(", ")
}
