import test_tabs { css, open_tab }

import ./helpers { card, place, schedule }
import ./rules/piece { stripes_agree }
import ./rules/seams { fit_closely }
import ./rules/torn { random_study, with_random_ticks }

test "the diagram and its schedule keep firm joins apart from guesses" with test_tabs {
  tab = open_tab("/")
  place(tab, "T-07", 1)
  place(tab, "T-08", 1)
  expect schedule(tab) == [
    "T-01 Reference 0 0 37.5 × 17 cm T-02 T-04 –",
    "T-02 Firm 0 14 24 × 17 cm T-01, T-03 – –",
    "T-03 Firm 0 28.5 27 × 19.5 cm T-02 – –",
    "T-04 Guess 33.5 0 21 × 18.5 cm – T-01, T-07 – Its stripes match only here, but that depends on another guess.",
    "T-07 Guess 49 0 19.5 × 20 cm – T-04, T-08 – Its stripes match equally well in 2 positions.",
    "T-08 Guess 46 17.5 16 × 16 cm, turned – T-07 – Its stripes match equally well in 2 positions.",
  ]
  expect tab.texts(css("#plan .dimension")) == ["68.5 cm", "48 cm"]
  expect tab.texts(css("#plan .firm-size"))
    == ["From firm joins alone, the cloth was at least 37.5 × 48 cm."]
  expect tab.count(css("#plan .hatched")) == 3 and tab.count(css("#plan .stitches")) == 2
  expect tab.is_visible("Not placed, and not counted in the size: T-05, T-06, T-09, T-10.")
}

test "positions are measured from the corner of what's left on the table" with test_tabs {
  tab = open_tab("/")
  for name in ["T-01", "T-04"] {
    tab.click(card(name))
    tab.click("Lift off")
  }

  expect schedule(tab, cell: ":nth-child(4)") == ["0", "14.5"]
}

test "the saved drawing has 5 mm to each cell" with test_tabs {
  tab = open_tab("/")
  tab.click("Mounting diagram")
  tab.click("Save as SVG")
  drawing = tab.downloads()[0].body.utf8_lossy()
  expect drawing.starts_with(`<svg xmlns="http://www.w3.org/2000/svg"`)
  expect drawing.contains(` 133 135"`)
    and drawing.contains(`width="665mm"`)
    and drawing.contains(`height="675mm"`)
  expect drawing.contains("T-04 ?") and drawing.contains(`id="hatch"`)
}

test "each placed piece has a line, which lists a join as firm only if neither side is a guess" (
  seed: u64,
) {
  var study = random_study(seed, is_uneven: each(false, true))
  if each(false, true) { study = with_random_ticks(study, seed) }
  survey = Survey(study)
  lines = lines_of(survey)
  pieces = survey.pieces.sorted_by(piece => piece.id)
  expect lines.map(line => line.id) == pieces.map(piece => piece.id)
  for i, line in lines {
    expect (2.0 * line.across).to_int()
      == pieces.map(other => pieces[i].left() - other.left()).max()
    expect (2.0 * line.down).to_int() == pieces.map(other => pieces[i].top() - other.top()).max()
    expect line.reason.is_empty() == (line.standing != "Guess")
    for j, other in lines {
      is_ticked = i != j and study.ticks.any(it => it.involves(line.id) and it.involves(other.id))
      are_joined = is_ticked or (i != j and fit_closely(pieces[i], pieces[j]))
      expect (line.firm_joins + line.guessed_joins).contains("{other.name} (by eye)") == is_ticked
      is_guessed = line.standing == "Guess" or other.standing == "Guess"
      expect line.firm_joins.contains(other.name) == (are_joined and not is_guessed)
      expect line.guessed_joins.contains(other.name) == (are_joined and is_guessed)
      differs = not stripes_agree(pieces[i], pieces[j])
      expect line.difference.contains(other.name) == differs and (is_guessed or not differs)
    }
  }
}
