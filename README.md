# Textile Fragment Layout Table

A measured table for trying arrangements of ancient cloth fragments without handling them. It offers
each position where a fragment's stripes agree with the pieces already placed, exactly or within
5 mm, and shows where they differ. It keeps firm joins apart from guesses, and gives the smallest
cloth that the arrangement could have come from.

It's a web page with no server, written in Stet. Stet's pages are experimental, and this one has only
been tried in Chromium.

    stet run --watch    # serves it at http://127.0.0.1:8080
    stet test           # runs the tests
    stet prove          # proves the claims

## Using it

It opens on an invented sample. For your own textile, choose **Study**, then **Start a new study**.

1. **Trace a fragment,** over a photo if you have one. Drag along a warp thread to give its
   direction, list its stripes, and tick any finished edges. The arrow keys and Enter trace too.
2. **Pick a fragment** in the tray to see its numbered positions. Exact ones have round markers, and
   near ones square. Click one, or drag the fragment to it. Only the first 20 are marked on the
   table, and any other while it's pointed at or has the focus in the list. Dragging snaps to the
   nearest, marked or not. Drag a piece back to the tray to lift it. Ctrl+Z undoes.
3. **Tick a join that you checked by eye,** in either piece's panel, below its positions. There's a
   box for each piece that comes within 5 mm of it along a warp thread.
4. **Search for the smallest cloth** places what it can, and may move your guesses. It builds a few
   arrangements and keeps the best, so a smaller one may exist.
5. **Mounting diagram** has a drawing and a schedule to print. The saved SVG is at full size.
   There and on the table, threads where pieces differ are boxed, with an arrowhead at each end of
   the cloth. The schedule gives each piece's difference, and what it differs from.

The browser keeps one study, and you can save it to a file and open it again. Photos aren't kept.
Tabs share that study. If another tab changes a record while you're correcting it, yours is saved
beside it as a separate fragment. If a saved piece breaks a rule, the study opens with that piece
lifted, and says so. If the browser's study can't be read at all, **Study** can save it as it is.

## The rules

1. In every offer and on the table, pieces that share threads have the same colors in the same
   order, with no change of color over 5 mm out. The outermost 5 mm that they share is excused. No
   two overlap, since fray gives way.
2. Nothing is placed beyond a finished edge.
3. A fragment is never labeled firm if it, or the reference, has a second position or a near match,
   however well its edge fits.
4. No join is firm if either piece is a measured rectangle, or if the two differ in any thread.
5. Placing a piece never changes any fragment's record.
6. Ticking moves no piece, changes no fragment's record, and adds or removes no position.
7. A tick holds only while both of its pieces lie as they did when it was made.
8. Correcting part of an outline never moves the rest of that piece, or any other piece.

The brief leaves the rest open, and the page decides it like this.

- **The grid.** Tracings are snapped to 5 mm cells. The rules, sizes and drawings are all about
  those cells, and not about the pen line. A finished edge is a straight line through the outermost
  cells.
- **Fray** is each cell whose center is within 2 mm of the outline, across or along the warp. It
  needs no room, so another piece may lie there, and the fray then isn't drawn. In all else it
  counts as cloth. An outline along the grid's lines has none, and nor has a sliver that would be
  all fray.
- **Stripes** run with the warp. Fragments are traced face up, so they may be given a half turn but
  are never flipped.
- **An exact position** differs from no placed piece in any thread, and shares a change of color
  with one, or follows the repeat. One shared color is enough if the two share at least 5 cm of
  width, or if either is plain. Stripes can't say how far along the warp a fragment lay, so it's
  slid toward a piece until it touches, or until a loom end stops it. One that has a loom end, or no
  cloth above or below it, may lie level with the end of the layout instead.
- **A squeezed position** is one where a fragment shares cells of fray with a piece. It's offered
  only if the fragment can't slide along the warp to share them in fewer threads, and on a tie the
  higher place is taken. But a placed piece that's squeezed keeps the position where it lies, and
  5 mm along the warp from there counts as the same place.
- **The repeat** is read from the placed pieces, once they show all of a round, two changes of color
  recur, and no stripe breaks the pattern. Past a side that has no selvedge, only its next round is
  offered. If the table shows one repeat with a piece and another without it, that piece has the
  positions of both.
- **A border** is left out if no repeat runs through all the placed stripes. It's the least total
  width, next to a selvedge on the table, that lets one be read, and on a tie, less is left out on
  the left. What remains is **the field.** Its repeat gives offers and doubts as any does, but it
  alone offers nothing within a border. When the guesses are lifted, the repeat that they showed is
  remembered without its borders, so that a guessed border rules no position out.
- **The reference** is the first piece on the table, and the others are measured from it.
- **A near match** is a place where a piece overlaps nothing, passes no finished edge, shares a
  change of color with a placed piece, and has the same colors in the same order as each piece whose
  threads it shares, with each change at most 5 mm out. A change that's 5 mm out may fall just past
  the side of one of them, and that counts. Places the same way up and within 5 mm across of where
  it lies cast no doubt as near matches.
- **A near position** is a near match where some thread differs in color from a placed piece's. It
  comes to rest along the warp as an exact one does. Its **difference** is the total width of its
  threads that differ from any placed piece.
- **One place is one offer.** Of two positions that are the same way up and 5 mm apart across,
  wherever they are along the warp, a near one is left out if the other is exact, or has a smaller
  difference, or has the same and lies to its left. That's so even if the other is left out too. But
  a placed piece keeps the position where it lies, and near ones 5 mm across from that are left out.
  It keeps it even if it shares no change of color, so long as it still rests there.
- **Offers are listed** with close fits first, longest seam first. After that, exact goes before
  near, and then left to right.
- **Where pieces differ,** each keeps its own colors, and those threads are marked. The repeat, the
  borders, the bands and the stripes of lost cloth take the color from the earliest laid. Moving a
  piece doesn't change its turn, but lifting it does.
- **A firm piece** has one position, exact or near, and no near match. That would still be so if
  every guess were lifted, even by a repeat that only the guesses show. Its torn edge also fits the
  reference or another firm piece, or is ticked against one. Any other piece is a guess. A join has
  two sides, so nothing is firm unless the reference passes the same test. To see its positions,
  lift it. This is worked out again after each change, so a firm piece can become a guess.
- **A guess that shares no thread** with another piece says so, unless a repeat on the table offers
  it just that position. Moving a piece can take away the repeat that offered the move.
- **Firm pieces agree exactly** with the reference and with one another. Of two that could be firm
  but differ, the earlier laid has first claim. A guess that differs from a firm piece leaves it
  firm, unless it gives it somewhere else to lie. A second resting place along the same threads is
  such a place, even if it's left out of the offers.
- **A band** is the field, or any other part of the cloth that shows two whole rounds of a pattern.
  A piece that's joined only within one is a guess, if it's free to lie a round to either side.
- **Edges fit** if they're within 5 mm for 5 cm unbroken, or for 3 cm in all and at least half of
  the width that the two pieces share.
- **A ticked pair** is a join, however little of their edges meets, and the schedule marks it
  "(by eye)". The tick stands in for the fit and for nothing else. So a piece that has a second
  position or a near match, differs from a firm piece or is joined only within a band stays a guess,
  and keeps its tick.
- **A piece is firm thanks to a tick** if it would be a guess with no ticks, or if its edge fits
  neither the reference nor a firm piece. Its advice then says so, even if the tick is further along
  the joins to the reference.
- **A tick goes** when either piece is lifted, deleted or moved, or has its record corrected other
  than by renaming. It stays if the search, or a click on an offer, leaves both where they lay.
  Ticks are saved with the study, and one whose pair has no box is dropped when that's opened.
- **A measured rectangle** is any outline that's just four corners at right angles, at any slant. A
  point partway along a straight side is no corner. It has no torn edge, so it's offered like any
  fragment, but fits none and has no join unless it's ticked. That join is only ever a guessed one,
  by rule 4. Where it's ticked, or touches a piece and shares at least 3 cm of width with it, the
  page says that an edge wasn't traced.
- **The smallest cloth** is the rectangle round the placed pieces, with and without the guesses.
  Fragments in the tray aren't counted.
- **The search** uses exact and near positions. It prefers more fragments, then a smaller cloth,
  then longer seams. From an empty table it starts from the largest fragment, then from the largest
  that no arrangement has held yet, and so on until none is left.
- **A corrected fragment** keeps the corners that weren't touched where they lay, whether or not
  it's turned. If no corner is kept, or the warp's angle changes, the top left corner of its box
  stays where it lay instead. It's lifted only if it breaks a rule there, and the other pieces stay.
- **A name** lies wholly on its own piece, and covers at most a quarter of it. It may shrink to two
  fifths of its size for that. One that still won't fit goes to the right of the cloth, with a line
  to its piece. In the diagram, stitches are about 1 cm long at most, and both edges show between
  them.
- **The table ends** 25 m from where the first piece was laid, and a move past that is refused.

## Limits

- **Fray allows for where an outline is drawn on its sheet, and for no more.** A perfect tracing may
  still be offered 5 mm along the warp from its true place, or further if its tear is steep and it
  can slide clear. That can add up from piece to piece. A tracing that's itself out, or whose warp
  is at a slant, may still lose its true position.
- **A saved study may gain positions** from fray or a wide stripe, so a piece that was Firm before
  those rules can open as a guess. It lies where it did.
- **Edges can fit by chance, even ragged ones,** since 5 cm of contact is enough however wide the
  pieces are. Unrelated ends 60 cm wide were Firm in 53 tries of 300, so every join deserves a look.
- **A rectangle that's 1 mm out counts as traced** on every side, so it can be Firm.
- **A piece can be Firm though another fragment fits its place,** or could swap places with it.
  Positions are counted for one piece at a time.
- **A repeat that's seen only in the tray casts no doubt.**
- **A near position may lack a 5 mm stripe at its side,** even at a selvedge, where no cloth could
  have held it.
- **Finished edges have no slack.** Two pieces that each have both selvedges, or both loom ends, are
  "No match" if they're 5 mm apart in that measure.
- **The repeat, the borders and the bands are read at exact widths,** so a cloth whose rounds are
  uneven may show none, or a longer repeat or a border that it never had. A join in it can
  then be Firm, with no warning. An offer by the repeat alone is always exact.
- **Stripes that reach no selvedge are never a border.** Until a piece with that selvedge is on the
  table they hide the repeat. Unless two whole rounds show, a join beside them can be Firm, with no
  warning.
- **A fragment that has a border of its own** is offered only where it shares stripes.
- **One shared color under 5 cm wide is no match** between two striped pieces, unless the repeat
  bears it out. That place isn't offered and casts no doubt, so a wrong one can still be Firm.
- **Two fragments that split along a warp thread** share no stripe, so only the repeat can offer
  them side by side. Without one, the second can't be laid, even as a guess.
- **The search's cloth may be well over the smallest.** With no finished edges and an empty table,
  it has been about a third too large in area.
- **The search may turn a firm piece into a guess,** by adding one that gives it a second position
  or a near match. It may also take ticks away, or send a guess to the tray, and says none of this.
- **A tick may turn another piece into a guess,** as a fitting edge would. The ticked piece may have
  first claim over it, or give it a second position once the guesses are lifted.
- **A band other than the field** needs two whole rounds on the table.
- **A piece that lies 5 mm from a closer near position** is offered neither that nor the other
  resting places along its own threads. Lift it to see the closer ones.
- **If the reference is the piece that's mismeasured,** all that share those threads are guesses.
- **A large study is slow.** Each change surveys the whole study again. With 40 fragments of a
  130 × 250 cm cloth, that takes up to 1.5 s in Chromium with the sample's stripes, about 2 s if
  the cloth is plain, and 5 s if it's pinstriped. Once anything is ticked, it can take half as long
  again. Searching the pinstriped one from an empty table took 100 s, and froze the page for 11 s at
  a time.
- **Dragging doesn't reach every position.** Of two with the same center, it takes the first that's
  listed, so it may turn a piece round and take its ticks. Click the offer instead.
- **The tracing sheet can't be zoomed.** At 130 cm wide, a drawn edge may be 1 cm out, and clicks
  1.5 cm apart may make one corner. Going on from where the pen was lifted drags the last corner.
- **A long title is cut off** in the saved drawing.

## What's proved, and what's only tested

The proofs are about the records and their 5 mm cells, and hold for every input, in any call that
ends without a panic. What the page draws from their answers is only tested. These are proved.

- **Records.** A fragment's threads have its recorded colors, in order and at their widths. A half
  turn moves every cell, color, fray and finished edge to the opposite side, and a second one gives
  the fragment back. Placing a piece changes no record.
- **The table.** Each piece is a recorded fragment, where it was placed, and none is there twice. No
  two share a cell unless it's fray of one of them, and none passes another's finished edge. Any two
  that share threads have the same colors in the same order, with no change over 5 mm out. The
  exception is the outermost 5 mm that they share, where one may have a color that the other lacks,
  even at a selvedge. The check for all this refuses a position only if it breaks one of those
  rules.
- **What's drawn of a piece** is all of its cells, less any fray where another piece lies. So no
  cell is drawn twice.
- **A correction** changes no other piece's placement. If a corner and the warp are kept, and the
  piece stays on the table, each point of its sheet lies where it did. Telling whether they're kept,
  and lifting the piece just when it breaks a rule, are only tested.
- **Offers.** No offer breaks a rule. Every fragment but the reference is offered all of its exact
  positions, and each near one that isn't left out. A placed piece that differs from another is
  also offered where it lies, if it rests there. Each is offered once, and there are no others.
- **No exact match is missed.** Wherever a fragment's stripes match exactly and it's free to lie, it
  can slide along the warp to an offer. A match needs a shared change of color, 5 cm of shared
  width, a plain piece, or the repeat as far as its next round.
- **Differences.** A piece's difference counts just its threads that differ from another piece's,
  each once. The threads to be marked are just those in which some two pieces differ.
- **The repeat.** Every thread of the field follows it, taking the color from the earliest laid. All
  of a round has been seen, and two changes of color recur. A border is only on a side that has a
  selvedge. If there's any such repeat, one is found: the one that leaves out least, then least on
  the left, and is then the shortest. An offer by the repeat alone is exact, and outside that
  repeat's borders.
- **Firm pieces.** Positions are counted for one piece at a time, and not for several that move
  together.
  - A firm piece differs in no thread from the reference or another firm piece.
  - Its edge fits one of those, or is ticked against one.
  - It's offered only where it lies, which takes in 5 mm along the warp if it's squeezed. It has no
    near match, no other resting place along its own threads, and no exact position elsewhere, by
    the repeat that the table shows with it or without it. With every guess lifted that's still so,
    even by a repeat that the guesses showed.
  - If any piece is firm, the reference passes the same tests.
  - No two vouch for each other. They can be laid one at a time from the reference, each with one
    position, no near match, and a fitting or ticked edge when it's laid.
- **Labels.** The words for the tray and the schedule are "Firm" for just the firm pieces, and
  "Guess" for just the guesses.
- **Joins.** A join is ticked, or is between two traced fragments whose edges fit. It's firm only if
  neither is a guess, both were traced and they differ in no thread. "Traced" means only that the
  outline isn't an exact rectangle. One that's 1 mm out counts as traced on every side, so this
  doesn't prove that anyone traced the edge that's joined. Spotting a rectangle is only tested.
- **Ticks.**
  - Two placed pieces have a box if they come within 5 mm along a warp thread, and not otherwise.
  - Ticking or unticking changes that pair's tick, and nothing else in the study. What's proved of
    offers holds whatever is ticked.
  - A tick counts from both sides, and only while its pair has a box and lies where it was ticked.
  - Lifting, deleting or moving a piece, or changing its tracing, stripes or edges, takes its ticks
    away and no others. After a search, just the ticks that still count are left. That a piece keeps
    its ticks when it's renamed, or put where it lay, is only tested.
- **Sizes.** A size is that of the smallest rectangle round its pieces as they lie. The size from
  firm joins is for just the reference and the firm pieces.
- **Opening a study.** Lifting its misplaced pieces changes no record, and moves no piece elsewhere.
  That just the misplaced ones are lifted is only tested.
- **The search.** Its answer keeps the rules, uses no fragment twice, and leaves the firm pieces
  where they were. It holds at least as many fragments as the table did, and its cloth has a larger
  area only if it holds more. It isn't always the smallest cloth. It may send a guess back to the
  tray to make room for others, or turn a firm piece into a guess.

The claims' meanings of "exact", "near match" and "left out" are in match_rule.stet, near_rule.stet
and offer_rule.stet, in site/src/rules, apart from the code that hunts for them. The rest is only
tested.

- That those meanings are the ones given above. The offers, the repeat and the near matches are
  compared with slow models, on small random tables with and without fray, on cloths with random
  borders or wide or uneven stripes, and with examples that were worked by hand.
- That a piece is called firm whenever it should be, and the reason that's given for a guess. That
  includes the earlier laid having first claim, a firm piece staying firm beside a guess that
  differs from it, a tick making a guess firm, and which pieces are firm thanks to one.
- That leaving out near positions never leaves a fragment with none.
- Finding the bands, and that a join within one isn't firm.
- Which cells a tracing is snapped to, which of them are fray, and the order and wording of the
  offers.
- That a perfect tracing keeps its true position when it's moved on its sheet. That's tried on the
  sample, and on random ragged cloths.
- Where the names go, on random studies and in Chromium, and that a firm join's edges show.
- That placing, lifting, correcting and deleting do as they say, that every placement reaches the
  table, and that the study then reads back as it was saved, with just the ticks that still count.
  Random changes are tried too, and the ticks are compared with a slow model.
- That the schedule has every piece and every join, with the right positions, differences, names
  and "(by eye)" marks.
- That the search ends, finds a good arrangement, and leaves nothing in the tray that has an offer,
  and that the table then shows its answer. It's tried on the sample, and on random torn cloths with
  and without strays.
- All that the page draws and does, including which values it passes to the proved functions. Page
  tests read back its labels, offers, sizes, drawings, marks and schedule. They also try dragging,
  tracing, the keyboard, files, Undo and two tabs at once.

## The code

In site/src, rules/ has the rules, drawing/ has the geometry of the pictures, and views/ has the
markup. bench.stet holds the open study. The longer lemmas are in rules/proofs/.

The page uses Stet's look, icons, dialogs, toasts, tabs, menus, tooltips, shortcuts, file buttons,
data table, sortable list, zoomable frame and undo. It leaves out extra/panes, since the side panel
has to move below the table on a phone, and the table can already be zoomed. The tray and the offers
are lists of buttons and not data tables, since an offer's place in the list is its number.
