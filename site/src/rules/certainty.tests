import ./piece { Cutout, stripes_agree }
import ./sample
import ./shape { Edges, Shape }
import ./sketches { laid }
import ./torn { random_study, with_random_ticks }

const head = Edges { left: true, top: true, right: true }
const left = Edges { left: true }
const band = "RRGGIIRRGGII"

// Each of `ticked` is a pair of places in the list.
fn standings(pieces: [Piece], ticked: [(Int, Int)] = []) -> List<Standing> {
  numbered =
    List.filled_by(pieces.size, i => Cutout(u32(i), pieces[i].shape.value).at(pieces[i].pose))
  ticks = ticked.map(((i, j)) => Tick { a: numbered[i].placement(), b: numbered[j].placement() })
  judge(numbered, ticks).map(placed => placed.standing)
}

expect judge([], []).is_empty()

test "a repeat makes a join a guess, unless a selvedge rules the other rounds out" {
  first = laid([band], 0, 0, edges: head)
  expect standings([first, laid(["RRGGII"], 0, 1)]) == [:reference, :guess(:several_positions)]
  expect standings([first, laid(["RRGGII"], 0, 1, edges: left)]) == [:reference, :firm]
}

test "the only position is still a guess if the edges meet for less than 3 cm" {
  pieces = [laid([band], 0, 0, edges: head), laid(["RRGGI"], 0, 1, edges: left)]
  expect standings(pieces)[1] == :guess(:edges_apart)
}

test "the edges have to meet along half of the columns that they share" {
  first = laid([band + "R"], 0, 0, edges: head)
  rows = ["RRGGII.......", "RRGGII.......", "RRGGIIRRGGIIR"]
  expect standings([first, laid(rows, 0, 1, edges: left)])[1] == :guess(:edges_apart)
  expect standings([first, laid(rows[1..], 0, 1, edges: left)])[1] == :firm
}

test "an unbroken seam of 5 cm is a join, even beside a wide hole" {
  first = laid([band + band], 0, 0, edges: head)
  (ten, nine) = (band[..10].pad_end(24, fill: '.'), band[..9].pad_end(24, fill: '.'))
  long = laid([ten, ten, band + band], 0, 1, edges: left)
  short = laid([nine, nine, band + band], 0, 1, edges: left)
  expect standings([first, long])[1] == :firm
  expect standings([first, short])[1] == :guess(:edges_apart)
}

test "two twins that could change places don't make each other firm" {
  foot = Edges { bottom: true }
  pieces = [
    laid([band], 0, 0, edges: head),
    laid(["RRGGII"], 0, 1, edges: foot),
    laid(["RRGGII"], 6, 1, edges: foot),
  ]
  expect standings(pieces) == [:reference, :guess(:leans_on_guess), :guess(:leans_on_guess)]
}

test "firm joins carry on from one piece to the next, in whatever order they were placed" {
  first = laid([band], 0, 0, edges: head)
  middle = laid(["RRGGII"], 0, 1, edges: left)
  corner = laid(["RRGGII"], 0, 2, edges: Edges { left: true, bottom: true })
  expect standings([first, middle, corner]) == [:reference, :firm, :firm]
  expect standings([first, corner, middle]) == [:reference, :firm, :firm]
  expect standings([first, corner]) == [:reference, :guess(:adrift)]
}

test "a firm piece becomes a guess when a new piece gives it a second position" {
  pieces = [
    laid([band], 0, 0, edges: head),
    laid(["RRGGII"], 0, 1, edges: left),
    laid(["RRGGII"], 0, 2, edges: left),
  ]
  expect standings(pieces)[1..] == [:guess(:several_positions), :guess(:leans_on_guess)]

  // A guess that fills the second position doesn't restore it.
  scrap = laid(["RG"], 1, 3, edges: Edges { bottom: true })
  expect standings(pieces + [scrap])[1] == :guess(:leans_on_guess)
}

test "a far corner is a guess if the cloth could be a repeat wider" {
  first = laid([band, band], 0, 0, edges: Edges { left: true, top: true })
  rows = ["......RRGGII", "......RRGGII", band]
  corner = laid(rows, 6, 0, edges: Edges { top: true, right: true })
  expect standings([first, corner])[1] == :guess(:several_positions)
}

test "a piece isn't firm if its own stripes show that it could lie a repeat further on" {
  first = laid(["RRGGII"], 0, 0, edges: Edges { left: true, top: true })
  expect standings([first, laid([band], 0, 1)])[1] == :guess(:several_positions)
}

test "a piece isn't firm if it could lie elsewhere, even with nothing there to touch" {
  rows = ["CRRGGIIRRGGII", "CRRGGII......", "CRRGGII......"]
  first = laid(rows, 0, 0, edges: Edges { left: true, top: true })
  hooked = laid(["......R", "......R", "RRGGIIR"], 1, 1)
  expect standings([first, hooked])[1] == :guess(:several_positions)
}

test "lifting every guess leaves the firm pieces firm" (seed: u64) {
  study = with_random_ticks(random_study(seed, is_uneven: each(false, true)), seed)
  ticks: List<Tick> = if each(false, true) { study.ticks } else { [] }
  judged = judge(study.layout().pieces, ticks).filter(it => it.standing is not :guess(_))
  expect judge(judged.map(it => it.piece), ticks).map(it => it.standing)
    == judged.map(it => it.standing)
}

test "a guess whose one position shares no thread is doubted for that, even if it lies elsewhere" {
  first = laid(["RGIRGI.", "RGIRGIR"], 0, 0, edges: Edges { left: true, top: true })
  ends = Edges { top: true, bottom: true }
  expect standings([first, laid(["GI", "GI"], 7, 0, edges: ends)])[1] == :guess(:by_repeat_alone)

  // This one shares just a red thread, and follows the repeat only once it's turned.
  adrift = laid(["RIG", ".IG"], 6, 0, edges: ends)
  expect standings([first, adrift])[1] == :guess(:by_repeat_alone)
}

test "a run of pinstripes doesn't hide the longer repeat that the table shows" {
  first = laid(["RRGGRRGGRRGG"], 0, 0, edges: Edges { left: true, top: true }, id: 1)
  second = laid(["GGRRGGIICCRRGGRRGGRRGGII"], 6, 1, id: 2)
  expect find_repeat([first])?.period() == 4 and find_repeat([first, second])?.period() == 16

  placed = judge([first, second], [])[1]
  expect placed.standing == :guess(:several_positions)
  expect placed.exact == [second.pose, Pose { x: 22 }]
}

test "a join isn't firm if the reference has several positions, whichever piece was laid first" {
  scrap = laid(["RRGGII"], 0, 0, edges: Edges { top: true })
  middle = laid(["RRGGIICC"], 0, 1, edges: Edges { right: true })
  wide = laid(["RRGGIIBBRRGGIICC"], -8, 2, edges: Edges { right: true, bottom: true })
  expect standings([scrap, middle]) == [:reference, :firm]
  expect standings([wide, middle, scrap]) == [:reference, :firm, :guess(:several_positions)]
  expect standings([scrap, middle, wide])
    == [:reference, :guess(:loose_reference), :guess(:loose_reference)]

  // A guess that fills the reference's second position doesn't restore the join.
  filler = laid(["RRGG", "RRGG"], -8, 0, edges: Edges { top: true })
  expect standings([scrap, middle, wide, filler])[1..3]
    == [:guess(:loose_reference), :guess(:loose_reference)]

  // Nor does it if a stray thread keeps the wide piece from showing a field.
  fieldless = laid(["CRRGGIIBBRRGGIICC"], -9, 2, edges: Edges { right: true, bottom: true })
  expect standings([scrap, middle, fieldless, filler])[1..3]
    == [:guess(:leans_on_guess), :guess(:leans_on_guess)]
}

test "guesses that fill the positions which their own repeat gives don't make a piece firm" {
  first = laid(["RRGGII"], 0, 0, edges: Edges { top: true })
  side = laid(["RRGGIICC"], 0, 1, edges: Edges { right: true })
  rows = ["RRGGIICC..", "RRGGIICC..", "RRGGIICCRR"]
  next_round = laid(rows, -8, 0, edges: Edges { left: true, top: true, bottom: true })
  expect standings([first, side, next_round])[1] == :guess(:several_positions)

  // Its selvedge keeps `side` from lying a round further right, but it's only a guess.
  corner = laid(["IICC"], 4, 2, edges: Edges { right: true })
  expect standings([first, side, next_round, corner])[1..]
    == [:guess(:leans_on_guess), :guess(:several_positions), :guess(:edges_apart)]
}

test "a border doesn't make a guess firm, by hiding the repeat of the field" {
  var study = sample.study()
  for id in [2, 3] { study.lift(u32(id)) }
  expect judge(study.layout().pieces, [])[1].standing is :guess(_)

  study.fragments[0].stripes[0].dye = :purple
  expect judge(study.layout().pieces, [])[1].standing == :guess(:several_positions)

  // With no selvedge there's no border, but two whole rounds still make a band.
  study.fragments[0].edges.left = false
  expect judge(study.layout().pieces, [])[1].standing == :guess(:within_band)
}

test "a guess that hides the field doesn't make a join within it firm" {
  first = laid(["RRGGIIIIRRRRRGGI"], 0, 0, edges: Edges { top: true })
  side = laid(["RRRRGGIBB"], 9, 1, edges: Edges { right: true })
  expect standings([first, side])[1] is :guess(_)

  stray = laid(["CRRG"], -1, 1)
  expect find_repeat([first, side, stray]) is none
  expect standings([first, side, stray])[1] is :guess(_)
}

type Border = Int where 0 <= it <= 4
type Rounds = Int where 3 <= it <= 5
type Overlap = Int where 6 <= it <= 8

// The second piece lies under the last columns of the first, and runs on to the right.
fn lapped(stripes: Str, end: Int, overlap: Int) -> List<Standing> {
  start = end - overlap
  standings([
    laid([stripes[..end]], 0, 0, edges: Edges { left: true, top: true }),
    laid([stripes[start..]], start, 1, edges: Edges { right: true }),
  ])
}

test "a join is a guess if the cloth could have had another round there, whatever its borders" (
  before: Border,
  after: Border,
  rounds: Rounds,
  overlap: Overlap,
) {
  round = each("RRGGGIII", "RRRGIIGGGII")
  stripes = "C".repeat(before) + round.repeat(rounds) + "B".repeat(after)
  for end in before + overlap..=stripes.size - after {
    expect lapped(stripes, end, overlap)[1] is :guess(_)
  }
}

test "a join is a guess as soon as a stripe has come round again, whatever the borders" (
  before: Border,
  after: Border,
  overlap: Overlap,
) {
  for width in 16..=22 {
    stripes = "C".repeat(before) + "RRGGIIIIRRR".repeat(2)[..width] + "B".repeat(after)
    for end in before + overlap..=before + width {
      expect lapped(stripes, end, overlap)[1] is :guess(_)
    }
  }
}

test "a join that takes in a stripe which doesn't repeat is firm" (overlap: Overlap) {
  field = "RRGGGIII".repeat(3)
  expect lapped(field + "CBIIRRCC", field.size + 4, overlap) == [:reference, :firm]
}

test "a piece is a guess whichever of its twin's stripes has shrunk or stretched by 5 mm" {
  (changed, by) = (each(0..4), each(-1, 1))
  letters = ["R", "G", "I", "C"]
  twin = List.filled_by(4, i => letters[i].repeat(if i == changed { 3 + by } else { 3 })).join("")
  first = laid(["RRRGGGIIICCCBBBBB{twin}BB"], 0, 0, edges: head)
  expect standings([first, laid(["RRRGGGIIICCC"], 0, 1)])[1] is :guess(_)
}

test "a change of color that's 1 cm out is no near match" {
  first = laid(["RRGGGIIIIBBRRGGGGGGGIIII"], 0, 0, edges: head)
  expect standings([first, laid(["RRGGGII"], 0, 1)])[1] == :firm
}

test "a near match counts after a half turn, but not past a finished edge" {
  first = laid(["RRGGGIIBBIIGGRRCCC"], 0, 0, edges: head)
  expect standings([first, laid(["RRGGGII"], 0, 1)])[1] == :guess(:near_match)
  expect standings([first, laid(["RRGGGII"], 0, 1, edges: left)])[1] == :firm
}

test "a join isn't firm if the reference has a near match" {
  scrap = laid(["RRGGGII"], 0, 0, edges: Edges { top: true })
  middle = laid(["RRGGGIICC"], 0, 1, edges: Edges { right: true })
  wide = laid(["RRGGIIIBBRRGGGIICC"], -9, 2, edges: Edges { right: true, bottom: true })
  expect standings([scrap, middle, wide])[1] == :guess(:loose_reference)
}

test "a guess that fills a piece's near match doesn't make it firm" {
  first = laid(["RRGGGIIBBRRGGII"], 0, 0, edges: head)
  foot = Edges { bottom: true }
  pieces = [first, laid(["RRGGGII"], 0, 1, edges: foot), laid(["GGII"], 11, 1, edges: foot)]
  expect standings(pieces[..2])[1] == :guess(:near_match)
  expect standings(pieces)[1] == :guess(:leans_on_guess)
}

fn untraced(piece: Piece) -> Piece {
  Cutout(piece.id, Shape { ..piece.shape.value, is_traced: false }).at(piece.pose)
}

test "an untraced edge is the reason for a guess only where tracing it could help" {
  first = laid(["RRGGIICC"], 0, 0, edges: head)
  middle = laid(["RRGGII", "RRGGII"], 0, 1, edges: left)
  corner = laid(["RRGGII"], 0, 3, edges: Edges { left: true, bottom: true })
  expect standings([untraced(first), middle, corner])[1..]
    == [:guess(:untraced), :guess(:leans_on_guess)]
  expect standings([first, untraced(middle), corner])[1..] == [:guess(:untraced), :guess(:untraced)]
  expect standings([first, middle, untraced(corner)])[1..] == [:firm, :guess(:untraced)]
  expect standings([first, untraced(laid(["RRGGI"], 0, 1))])[1] == :guess(:edges_apart)
}

const left_foot = Edges { left: true, bottom: true }

test "a piece that differs from the reference is a guess, however well its edge fits" {
  pieces = [laid(["RRGGGIIC"], 0, 0, edges: head), laid(["RRGGIII"], 0, each(1, 5), edges: left)]
  expect standings(pieces) == [:reference, :guess(:differs)]
}

test "a guess that differs from a firm piece leaves it firm, unless it could lie past the guess" {
  (first, second) = (laid(["RRGGGIIC"], 0, 0, edges: head), laid(["RRGGGII"], 0, 1))
  last = laid(["RRGGIII"], 0, 2, edges: left_foot)
  expect standings([first, second, last]) == [:reference, :firm, :guess(:differs)]
  expect standings([first, last, second]) == [:reference, :guess(:differs), :firm]
  expect standings([first, second, laid(["RRGGIII"], 0, 2)])[1] == :guess(:near_match)
}

test "a plain firm piece stays firm too, though it shares no change of color" {
  pieces = [
    laid(["RRRRRRGG"], 0, 0, edges: head),
    laid(["RRRRRR"], 0, 1, edges: left),
    laid(["RRRRRGGG"], 0, 2, edges: left_foot),
  ]
  expect standings(pieces) == [:reference, :firm, :guess(:differs)]
}

test "of two pieces that could be firm but differ, the earlier laid has first claim" {
  first = laid(["RRGGGII", "RRGGGII"], 0, 0, edges: Edges { left: true })
  above = laid(["RRGGGIICCB"], 0, -1, edges: Edges { left: true, top: true })
  below = laid(["RRGGGIICBB"], 0, 2, edges: left_foot)
  expect standings([first, above, below]) == [:reference, :firm, :guess(:differs)]
  expect standings([first, below, above]) == [:reference, :firm, :guess(:differs)]
}

test "the earlier laid has first claim even if it's joined through a piece that was laid last" {
  first = laid(["RRGGGIICCCCBBB"], 0, 0, edges: Edges { left: true, top: true })
  link = laid(["RRGGGII"], 0, 1, edges: left)
  side = laid(["CCCCBBBRRI"], 7, 1)
  foot = laid(["RRGGGIICCCCBBBRII"], 0, 2, edges: left_foot)
  expect standings([first, foot, side, link]) == [:reference, :firm, :guess(:differs), :firm]
  expect standings([first, side, foot, link]) == [:reference, :firm, :guess(:differs), :firm]
}

test "an earlier piece that couldn't be firm has no claim" {
  first = laid(["RRGGGII", "RRGGGII"], 0, 0, edges: Edges { left: true })
  above = laid(["RRGGGIICCB"], 0, -1, edges: Edges { left: true, top: true })
  below = laid(["GIICBB"], 4, 2, edges: Edges { bottom: true })
  expect standings([first, below, above]) == [:reference, :guess(:differs), :firm]
}

test "an earlier guess that differs doesn't make a join firm by hiding its band" {
  first = laid(["CRRGGIIRRGG"], 0, 0, edges: Edges { top: true })
  side = laid(["IIRRGGIIBB"], 5, 1, edges: Edges { right: true })
  stray = laid(["GGIBBB"], 9, 2, edges: Edges { bottom: true })
  expect standings([first, side])[1] == :guess(:within_band)
  expect standings([first, stray, side])[2] is :guess(_)
}

test "a piece is a guess that differs just if it differs from a piece that's sure" (seed: u64) {
  study = with_random_ticks(random_study(seed, is_uneven: true), seed)
  judged = judge(study.layout().pieces, if each(false, true) { study.ticks } else { [] })
  sure = judged.filter(it => it.standing is not :guess(_)).map(it => it.piece)
  for placed in judged {
    expect (placed.standing == :guess(:differs))
      == sure.any(other => not stripes_agree(placed.piece, other))
  }
}

const one_thread_seam: List<Str> = ["R.....", "R.....", "RRGGII"]

test "a tick joins edges that meet in one thread, and the piece then holds others" {
  pieces = [
    laid(["RRGGIICC"], 0, 0, edges: head),
    laid(one_thread_seam, 0, 1),
    laid(["RRGGII"], 0, 4, edges: left_foot),
  ]
  expect standings(pieces)[1..] == [:guess(:leans_on_guess), :guess(:leans_on_guess)]
  expect standings(pieces, ticked: [each((0, 1), (1, 0))]) == [:reference, :firm, :firm]

  // The last piece touches only the middle one, so it has no box with the first.
  expect standings(pieces, ticked: [(1, 2), (0, 2), (1, 1)]) == standings(pieces)
}

test "two guesses that are ticked against each other lean on each other" {
  pieces = [
    laid(["RRGGIICC"], 0, 0, edges: head),
    laid(one_thread_seam, 0, 1),
    laid(one_thread_seam, 0, 4, edges: left_foot),
  ]
  expect standings(pieces)[1..] == [:guess(:edges_apart), :guess(:edges_apart)]
  expect standings(pieces, ticked: [(1, 2)])[1..]
    == [:guess(:leans_on_guess), :guess(:leans_on_guess)]
  expect standings(pieces, ticked: [(0, 1)])[1..] == [:firm, :guess(:edges_apart)]
  expect standings(pieces, ticked: [(0, 1), (1, 2)])[1..] == [:firm, :firm]
}

test "a tick doesn't outweigh a second position, a near match or a thread that differs" {
  (stripes, doubt) = each(
    (band, Doubt.several_positions),
    ("RRGGIICCCRRGGGII", Doubt.near_match),
    ("RRGGGICC", Doubt.differs),
  )
  pieces = [laid([stripes], 0, 0, edges: head), laid(one_thread_seam, 0, 1)]
  expect standings(pieces, ticked: [(0, 1)]) == [:reference, :guess(doubt)]
}

test "a tick doesn't say which round of a band a join is in" {
  first = laid(["CRRGGIIRRGG"], 0, 0, edges: Edges { top: true })
  side = laid(["I.........", "I.........", "IIRRGGIIBB"], 5, 1, edges: Edges { right: true })
  expect standings([first, side])[1] == :guess(:edges_apart)
  expect standings([first, side], ticked: [(0, 1)])[1] == :guess(:within_band)
}

test "a tick makes no join firm if an edge wasn't traced, however few threads the two share" {
  first = laid(["RRGGIICC"], 0, 0, edges: head)
  second = laid([each("RRGGII", "RRG")], 0, 1, edges: left)
  expect standings([first, second], ticked: [(0, 1)])[1] == :firm
  expect standings([first, untraced(second)], ticked: [(0, 1)])[1] == :guess(:ticked_untraced)
  expect standings([untraced(first), second], ticked: [(0, 1)])[1] == :guess(:ticked_untraced)
}

test "a tick gives an earlier piece first claim, as a fitting edge would" {
  first = laid(["RRGGGII", "RRGGGII"], 0, 0, edges: Edges { left: true })
  above = laid(["RRGGGIICCB"], 0, -1, edges: Edges { left: true, top: true })
  below = laid(["GIICBB"], 4, 2, edges: Edges { bottom: true })
  expect standings([first, below, above], ticked: [(0, 1)]) == [:reference, :firm, :guess(:differs)]
}

test "a squeezed piece keeps its place, and is firm unless it could rest over 5 mm from it" {
  second = laid(["RRGGII", "RRGGII"], 0, 1, edges: left)
  short = laid(["RRGGIICC", "r......."], 0, 0, edges: head)
  long = laid(["RRGGIICC", "r.......", "r......."], 0, 0, edges: head)
  expect standings([short, second])[1] == :firm
  expect standings([long, second])[1] == :guess(:several_positions)
}

type FieldWidth = Int where 11 <= it <= 30

test "a piece that could lie 5 mm further along a plain field is a guess, whatever its edge" (
  field: FieldWidth,
) {
  first = laid(["GI" + "R".repeat(field)], 0, 0, edges: Edges { left: true, top: true })
  for across in 2..=field - 8 {
    second = laid(["R".repeat(field) + "CB"], across, 1, edges: Edges { right: true })
    expect standings([first, second], ticked: [(0, 1)])[1] == :guess(:several_positions)
  }
}
