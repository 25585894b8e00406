// How the page words its measurements and findings.
import ./rules/certainty { Standing }
import ./rules/doubt { Doubt }
import ./rules/extent { Extent }
import ./rules/piece { Piece }
import ./rules/shape { Edges }
import ./rules/stripes { cell_mm }
import ./rules/survey { Entry, Offer, Survey }
import ./rules/weave { Repeat }

pub fn cm(cells: Int) -> Text {
  mm = cells * cell_mm
  (F64(mm) / 10.0).to_fixed(if mm % 10 == 0 { 0 } else { 1 })
}

pub fn size(extent: Extent) -> Text { "{cm(extent.width())} × {cm(extent.length())} cm" }

pub fn repeat(found: Repeat, cloth: Extent) -> Text {
  left = found.field.left.map(x => cm(x - cloth.left))
  right = found.field.right.map(x => cm(cloth.right - x))
  "The stripes repeat every {cm(found.period())} cm" + match (left, right) {
    (none, none) => ""
    (some(width), none) => ", with a {width} cm border on the left"
    (none, some(width)) => ", with a {width} cm border on the right"
    (some(width), some(other)) if width == other => ", with a {width} cm border on each side"
    (some(width), some(other)) =>
      ", with borders of {width} cm on the left and {other} cm on the right"
  }
}

pub table standing_name(standing: Standing) -> Str {
  :reference => "Reference"
  :firm      => "Firm"
  :guess(_)  => "Guess"
}

pub fn status(entry: Entry) -> Text {
  claim (result == "Firm") == (entry.placed?.standing == :firm)
  claim (result == "Guess") == (entry.placed?.standing is some(:guess(_)))

  // A fragment with several matching positions is never labeled certain.
  claim if entry.offers.size > 1 { result != "Firm" }

  if entry.placed is some(placed) { return standing_name(placed.standing) }
  if entry.offers.is_empty() {
    "No match"
  } else if entry.near_count() == entry.offers.size {
    entry.offers.size.with_noun("near position", "near positions")
  } else {
    entry.offers.size.with_noun("position", "positions")
  }
}

// Why a fragment stands as it does, or what to do with it next.
pub fn advice(entry: Entry, survey: Survey) -> Text {
  placed = entry.placed else return tray_advice(entry)
  match placed.standing {
    :reference => "This is the first piece on the table, and the others are measured from it."
    :firm => firm_advice(placed.is_firm_by_tick, entry.near_count() > 0)
    :guess(doubt) => guess_advice(doubt, entry, survey.names_unlike(placed.piece))
  }
}

const only_the_repeat =
  "Only the repeat says where it goes, so it could lie whole rounds further away."

fn tray_advice(entry: Entry) -> Text {
  match (entry.offers.size, entry.near_count()) {
    (0, _) => "Its stripes match nowhere that’s free. It may fit once more is placed, or be from another cloth."
    (1, 0) if entry.offers[0].stands_alone => only_the_repeat
    (1, 0) => "Its stripes match in just one position. Choose it to lay the fragment down."
    (1, _) => "{tally(entry)}, with stripes 5 mm out. Choose it to lay the fragment down."
    (count, 0) =>
      "Its stripes match equally well in {count} positions. Choose one to try it as a guess."
    else => "{tally(entry)}. Choose one to try it as a guess."
  }
}

fn firm_advice(is_by_tick: Bool, is_near: Bool) -> Str {
  match (is_by_tick, is_near) {
    (false, false) =>
      "Its stripes match only here, and its torn edge fits a piece that isn’t a guess."
    (true, false) =>
      "Its stripes match only here, and it’s firm thanks to a join that was checked by eye."
    (false, true) =>
      "Its torn edge fits, and its one position is near only because a guess differs from it."
    (true, true) => "It’s firm thanks to a join that was checked by eye. Its one position is near only because a guess differs from it."
  }
}

// The sentence for the doubt, and then a count of the positions if any of them is near.
fn guess_advice(doubt: Doubt, entry: Entry, unlike: [Text]) -> Text {
  (count, near) = (entry.offers.size, entry.near_count())
  reason: Text = match doubt {
    :differs => "Its stripes differ from those of {unlike.join(", ")}."
    :alone => "It shares no thread with another piece, and no repeat on the table puts it there."
    :by_repeat_alone => only_the_repeat
    :adrift => "It no longer rests against stripes that bear it out."

    // Here the count is the reason.
    :several_positions | :near_match if count > 1 and near > 0 => return "{tally(entry)}."
    :several_positions => "Its stripes match equally well in {count} positions."
    :near_match => "Its stripes nearly match elsewhere, with no change of color over 5 mm out."
    :untraced => "Its stripes match only here, but an edge wasn’t traced, so it has no join there."
    :ticked_untraced =>
      "Its stripes match only here, but an edge wasn’t traced, so its ticked join can’t be firm."
    :edges_apart => "Its stripes match only here, but its torn edges don’t fit a neighbor’s."
    :within_band =>
      "The stripes repeat where it’s joined, so it could lie whole rounds further away."
    :loose_reference => "Its stripes match only here, but the reference could lie elsewhere."
    :leans_on_guess => "Its stripes match only here, but that depends on another guess."
  }

  if near == 0 { return reason }
  if count == 1 { "{reason} Its one position is near." } else { "{reason} {tally(entry)}." }
}

// Near positions don't match equally well, so they're counted apart.
fn tally(entry: Entry) -> Text {
  (count, near) = (entry.offers.size, entry.near_count())
  if near == count {
    return "It has {count.with_noun("near position", "near positions")}"
  }

  "It has {count} positions, {count - near} exact and {near} near"
}

pub fn misplaced(count: Int) -> Text {
  "{count.with_noun("piece", "pieces")} couldn’t lie as saved, and went back to the tray."
}

pub fn edges(finished: Edges) -> Text {
  selvedges = [finished.left, finished.right].count(it => it)
  ends = [finished.top, finished.bottom].count(it => it)
  var parts = List<Text>()
  if selvedges > 0 { parts.push(selvedges.with_noun("selvedge", "selvedges")) }
  if ends > 0 { parts.push(ends.with_noun("loom end", "loom ends")) }
  if parts.is_empty() { "no finished edge" } else { parts.join(", ") }
}

// Where a piece's box starts, by the rulers.
pub fn position(piece: Piece, cloth: Extent) -> Text {
  place = "{cm(piece.left() - cloth.left)} across, {cm(piece.top() - cloth.top)} down"
  if piece.pose.is_turned { "{place}, turned" } else { place }
}

pub fn fit(offer: Offer, survey: Survey) -> Text {
  if offer.stands_alone { return "By the repeat alone" }
  if offer.seam_length == 0 { return "No torn edges meet" }
  if offer.close_fits.is_empty() {
    return if offer.meets_untraced { "An edge wasn’t traced" } else { "Edges touch, but don’t fit" }
  }

  "Edge fits " + offer.close_fits.map(id => survey.name_of(id)).join(", ")
}

pub fn nearness(offer: Offer) -> Text { "Near, differs by {cm(offer.difference)} cm" }

// What the finished edges of the firm pieces settle about the cloth's size.
pub fn limits(sides: Edges) -> Str {
  match (sides.left and sides.right, sides.top and sides.bottom) {
    (true, true) => "Finished edges fix both its width and its length."
    (true, false) => "Two selvedges fix its width. It may have been longer."
    (false, true) => "Two loom ends fix its length. It may have been wider."
    (false, false) => "It may have been both wider and longer."
  }
}

expect [cm(0), cm(1), cm(20), cm(-3)] == ["0", "0.5", "10", "-1.5"]
