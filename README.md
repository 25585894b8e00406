# Textile Fragment Layout Table

This page lets a conservator try arrangements of ancient cloth fragments without handling them. You
trace each fragment and record its colored stripes. The page offers each position where those agree
with the pieces already on the table, and keeps firm joins apart from guesses. It then gives the
smallest cloth that the arrangement could have come from, and a diagram for mounting it.

The page uses these words.

- The **warp** is the set of threads that ran the length of the loom. The stripes run with it, and
  on the table it runs from top to bottom.
- A **selvedge** is a finished left or right side of the cloth, and a **loom end** is a finished top
  or bottom. Nothing can lie beyond either.
- The **reference** is the first piece on the table, and the others are measured from it.
- A piece is **Firm** if its stripes match in only one position, and its torn edge joins the
  reference or another Firm piece. It has to pass a few [more tests](#firm-pieces-and-guesses) too.
- Any other placed piece is a **Guess**. It may well be right, and the page says why it isn't sure.

## Try it on the sample

The page is written in Stet, and needs no server of its own. Stet's pages are experimental, and this
one has only been tried in Chromium. Run this in the project's folder, and open
http://127.0.0.1:8080.

    stet run --watch

The first time, it opens on an invented mantle in ten fragments. To get that back later, choose
**Study**, then **Open the sample**. The tray is the list of all the fragments.

1. Look at the table. T-01 is the reference, T-02 and T-03 are Firm, and T-04 is a Guess. The cloth
   is 37.5 × 48 cm from firm joins alone, and 54.5 × 48 cm with the guess.
2. Click **T-06** in the tray. Its one position is "0 across, 26.5 down", in centimeters from the
   cloth's top left corner, and there its "Edge fits T-02, T-03". Click that position, and T-06 is
   laid as Firm.
3. Click **T-07**. The stripes repeat, so it has two positions. Click the first, "49 across,
   0 down". T-07 is a Guess, and is told "Its stripes match equally well in 2 positions." With the
   guesses, the cloth is now 68.5 × 48 cm.
4. Click **Search for the smallest cloth**. The page lays what it can, and says "The smallest cloth
   found is 68.5 × 48 cm, and holds 9 of 10 fragments." T-10 is from another cloth, and stays off.
5. Click **Mounting diagram**. Firm joins are stitched, and guesses are hatched. The schedule below
   the drawing gives each piece's position and joins, and the reason for each guess. Click
   **Print**, or **Save as SVG** for a drawing at full size.

## Use it on your own textile

Choose **Study**, then **Start a new study**.

1. Click **Trace a fragment**, and draw its outline, over a photo if you have one. The arrow keys
   and Enter trace too. Drag along a warp thread to give its direction, list its stripes, and check
   the box for each finished edge.
2. Lay one fragment down first. Then pick another in the tray, and click one of its numbered
   positions, or drag the fragment there. Exact positions have round markers. Near ones, where a
   stripe is 5 mm out, have square markers. Drag a piece back to the tray to lift it. Ctrl+Z undoes.
3. If you've checked a join by eye, tick it in either piece's panel, below its positions. A tick
   stands in for torn edges that fit.

The browser keeps one study, and you can save it to a file and open it again. Photos aren't kept.

## What's proved, and what's only tested

`stet prove` proves the claims, and `stet test` runs the tests. A proof holds for every input, in
any call that ends without a panic. The proofs are about the records and the 5 mm cells that they're
snapped to, and [the rules](#the-rules) below define their terms. These things are proved.

- **A fragment keeps its record.** Its threads have the recorded colors, in order and at their
  widths. A half turn moves all of it to the opposite side, and a second one gives it back. Placing
  a piece, or lifting the misplaced ones when a study opens, changes no record. Opening moves no
  piece elsewhere.
- **The table keeps its rules.** Each piece is a recorded fragment, where it was placed, and is
  there once. No two overlap except in their fray, and none passes another's finished edge. Two that
  share threads have the same colors in the same order, with no change over 5 mm out. The exception
  is the outermost 5 mm that they share, even at a selvedge. The check for all this refuses a
  position for no other reason.
- **No cell is drawn twice.** What's drawn of a piece is all of its cells, less any fray where
  another piece lies.
- **The offers are complete.** No offer breaks those rules. Every fragment but the reference is
  offered each exact position, and each near one that isn't left out, just once. A placed piece that
  differs from another is also offered where it lies, if it rests there, and there are no other
  offers. Wherever a fragment matches exactly and is free to lie, it can slide along the warp to
  one.
- **Differences are counted rightly.** A piece's difference counts each thread that differs from
  another piece's once, and the threads to be marked are just those in which two pieces differ.
- **A repeat that the table shows is found.** It's the shortest of those that leave out least, and
  every thread of the field follows it. A border is only beside a selvedge. An offer by the repeat
  alone is exact, and is outside that repeat's borders.
- **A Firm piece has nowhere else to lie,** counting one piece at a time. It's offered only where it
  lies, and has no near match, even with every guess lifted and the repeat that they showed
  remembered. It differs in no thread from the reference or another Firm piece, and its edge fits
  one of those or is ticked against one. The reference passes the same tests, and no two pieces
  vouch for each other. The words "Firm" and "Guess" are given to just the pieces that were judged
  so.
- **A join is ticked, or is between traced edges that fit.** It's firm only if neither piece is a
  Guess, both were traced, and they differ in no thread. "Traced" means only that the outline isn't
  an exact rectangle, so this doesn't prove that anyone traced the edge that's joined.
- **A tick changes nothing else in the study.** Two pieces have a box just if they come within 5 mm
  along a warp thread. A tick counts from both sides, and only while both lie where it was made.
  Lifting, deleting or moving a piece, or changing its tracing, stripes or edges, takes its ticks
  away and no others. After a search, just the ticks that still count are left.
- **A correction moves no other piece.** If it keeps a corner and the warp, and the piece stays on
  the table, each point of its sheet lies where it did.
- **A size is that of the smallest rectangle** round its pieces as they lie. The size from firm
  joins is for just the reference and the Firm pieces.
- **The search's answer keeps the rules.** It uses no fragment twice, and leaves the Firm pieces
  where they were. It holds at least as many as the table did, and its cloth has a larger area only
  if it holds more. It isn't always the smallest cloth.

These things are only tested.

- The proofs' meanings of "exact", "near" and "left out" are those of the rules below. The offers,
  the repeat, the near matches and the ticks are compared with slow models on small random tables.
  Leaving out near positions never leaves a fragment with none.
- A piece is called Firm whenever it should be, and a Guess is given the right reason. That includes
  which of two pieces has first claim, which are Firm thanks to a tick, finding the bands, and that
  a join within one isn't firm.
- A tracing is snapped to the right cells, and its fray and a measured rectangle are recognized. A
  perfect tracing keeps its true position when it's moved on its sheet.
- Placing, lifting, correcting and deleting do as they say, and a study reads back as it was saved.
  That includes telling whether a correction kept a corner and the warp, lifting just the pieces
  that break a rule, and keeping a piece's ticks when it's renamed or put where it lay.
- The search ends, finds a good arrangement, and leaves nothing in the tray that has an offer.
- The page passes the right values to the proved functions, and shows their answers. Its tests read
  back the labels, the offers and their order, the sizes, drawings, names and schedule. They try the
  example above, dragging, tracing, the keyboard, files, Undo and two tabs at once.

## The rules

### The table

- **The grid.** Tracings are snapped to 5 mm cells. The rules, sizes and drawings are all about
  those cells, and not about the pen line. The table ends 25 m from where the first piece was laid,
  and a move past that is refused.
- **Stripes keep their order.** In every offer and on the table, pieces that share threads have the
  same colors in the same order, with no change of color over 5 mm out. The outermost 5 mm that they
  share is excused. Fragments are traced face up, so they may be given a half turn but are never
  flipped.
- **Nothing is placed beyond a finished edge,** which is a straight line through the outermost
  cells.
- **No two pieces overlap,** since their fray gives way. **Fray** is each cell whose center is
  within 2 mm of the outline, across or along the warp. It needs no room, so another piece may lie
  there, and the fray then isn't drawn. In all else it counts as cloth. An outline along the grid's
  lines has none, and nor has a sliver that would be all fray.
- **Where pieces differ,** each keeps its own colors. The repeat, the borders, the bands and the
  stripes of lost cloth take the color from the earliest laid. Moving a piece doesn't change its
  turn in that order, but lifting it does.
- **The repeat** is read from the placed pieces, once they show all of a round, two changes of color
  recur, and no stripe breaks the pattern. If there are several, it's the shortest.
- **A border** is left out if no repeat runs through all the placed stripes. It's the least total
  width, next to a selvedge on the table, that lets one be read, and on a tie, less is left out on
  the left. What remains is **the field.**

### Positions

- **An exact position** differs from no placed piece in any thread, and shares a change of color
  with one, or follows the repeat. One shared color is enough if the two share at least 5 cm of
  width, or if either is plain. The repeat alone offers nothing within a border, and only its next
  round past a side that has no selvedge. If the table shows one repeat with a piece and another
  without it, that piece has the positions of both.
- **A near match** is a place where a piece overlaps nothing, passes no finished edge, shares a
  change of color with a placed piece, and keeps the stripes' order within 5 mm. A change that's 5
  mm out may fall just past the side of one of the two, and that counts. It's a **near position** if
  some thread differs in color from a placed piece's. Its **difference** is the total width of the
  threads that differ from any placed piece.
- **Every position is at rest.** Stripes can't say how far along the warp a fragment lay, so it's
  slid toward a piece until it touches, or until a loom end stops it. One that has a loom end, or no
  cloth above or below it, may lie level with the end of the layout instead.
- **A squeezed position** is one where a fragment shares cells of fray with a piece. It's offered
  only if the fragment can't slide along the warp to share them in fewer threads, and on a tie the
  higher place is taken.
- **One place is one offer.** Of two positions that are the same way up and 5 mm apart across,
  wherever they are along the warp, a near one is left out if the other is exact, or has a smaller
  difference, or has the same and lies to its left. That's so even if the other is left out too.
- **A placed piece keeps the position where it lies,** in two cases. If it's squeezed, it rests
  there, and 5 mm along the warp counts as the same place. If it differs from a piece and still
  rests there, it keeps it even with no change of color shared, and near ones 5 mm across are left
  out.
- **Offers are listed** with close fits first, longest seam first. After that, exact goes before
  near, and then left to right. The first 20 are marked on the table, and any other while it's
  pointed at or has the focus in the list. Dragging snaps to the nearest, marked or not.

### Joins and ticks

- **Two pieces have a join** if their edges fit, or if they're ticked. **Edges fit** if they're
  within 5 mm for 5 cm unbroken, or for 3 cm in all and at least half of the width that the two
  pieces share. A join is firm only if neither piece is a Guess.
- **A measured rectangle** is any outline that's just four corners at right angles, at any slant. A
  point partway along a straight side is no corner. It has no torn edge, so it fits none, and a join
  that it's given by a tick is never firm. Where it's ticked, or touches a piece and shares at least
  3 cm of width with it, the page says that an edge wasn't traced.
- **A tick** stands in for the fit, however little of the two edges meets, and for nothing else. A
  pair has a box for it if they come within 5 mm along a warp thread. Ticking moves no piece,
  changes no record, and adds or removes no position. The schedule marks the join "(by eye)". A Firm
  piece's advice says that it's firm thanks to a tick if it would be a Guess with no ticks, even if
  the tick is further along the joins, or if its edge fits neither the reference nor a Firm piece.
- **A tick lasts** just while both pieces lie as they did when it was made, even if they're guesses.
  It goes when either is lifted, deleted or moved, or has its record corrected other than by
  renaming. Ticks are saved with the study, and one whose pair has no box is dropped on opening.

### Firm pieces and guesses

A placed piece other than the reference is Firm if all of these are true, and is otherwise a Guess.
That's worked out again after each change, so a Firm piece can become a Guess.

1. **It has one position, exact or near, and no near match elsewhere,** however well its edge fits.
   A near match that's the same way up and within 5 mm across of where it lies doesn't count. A
   second resting place along its own threads does, even if it's left out of the offers.
2. **That would still be so if every guess were lifted,** even by a repeat that only the guesses
   show. That repeat is remembered without its borders, so a guessed border rules no position out.
3. **It has a join with the reference or another Firm piece,** and neither is a measured rectangle.
4. **It differs in no thread from the reference or another Firm piece.** Of two that could be Firm
   but differ, the earlier laid has first claim. A guess that differs from a Firm piece leaves it
   Firm, unless it gives it somewhere else to lie.
5. **It can't slip along a band.** A **band** is the field, or any other part of the cloth that
   shows two whole rounds of a pattern. A piece can slip if it's joined only within one, and is free
   to lie a round to either side.
6. **The reference passes the same tests,** since a join has two sides. To see the reference's
   positions, lift it.

A Guess that shares no thread with another piece says so, unless a repeat on the table offers it
just that position. Moving a piece can take away the repeat that offered the move.

### Records, the search and the diagram

- **Placing a piece** never changes any fragment's record.
- **A corrected fragment** keeps the corners that weren't touched where they lay, whether or not
  it's turned. If no corner is kept, or the warp's angle changes, the top left corner of its box
  stays where it lay instead. It's lifted only if it breaks a rule there, and no other piece moves.
- **Tabs share the study.** If another tab changes a record while you're correcting it, yours is
  saved beside it as a separate fragment.
- **A saved piece that breaks a rule** is lifted when the study opens, and the page says so. If the
  browser's study can't be read at all, **Study** can save it as it is.
- **The smallest cloth** is the rectangle round the placed pieces, with and without the guesses.
  Fragments in the tray aren't counted.
- **The search** uses exact and near positions, and may move your guesses. It builds a few
  arrangements, and prefers more fragments, then a smaller cloth, then longer seams. From an empty
  table it starts from the largest fragment, then from the largest that no arrangement has held yet,
  and so on until none is left.
- **Threads where pieces differ** are boxed on the table and in the diagram, with an arrowhead at
  each end of the cloth. The schedule gives each piece's difference, and what it differs from.
- **A name** lies wholly on its own piece, and covers at most a quarter of it. It may shrink to two
  fifths of its size for that. One that still won't fit goes to the right of the cloth, with a line
  to its piece.
- **The diagram's stitches** are about 1 cm long at most, and both edges show between them.

## Limits

- **Fray allows for where an outline is drawn on its sheet, and for no more.** A perfect tracing may
  still be offered 5 mm along the warp from its true place, or further if its tear is steep and it
  can slide clear. That can add up from piece to piece. A tracing that's itself out, or whose warp
  is at a slant, may still lose its true position.
- **A saved study may gain positions** from fray or a wide stripe, so a piece that was Firm before
  those rules can open as a guess. It lies where it did.
- **Edges can fit by chance, even ragged ones,** since 5 cm of contact is enough however wide the
  pieces are. Unrelated ends 60 cm wide were Firm in 53 tries of 300, so every join deserves a look.
- **A rectangle that's 1 mm out counts as traced** on every side, so it can be Firm.
- **A piece can be Firm though another fragment fits its place,** or could swap places with it.
  Positions are counted for one piece at a time.
- **A repeat that's seen only in the tray casts no doubt.**
- **A near position may lack a 5 mm stripe at its side,** even at a selvedge, where no cloth could
  have held it.
- **Finished edges have no slack.** Two pieces that each have both selvedges, or both loom ends, are
  "No match" if they're 5 mm apart in that measure.
- **The repeat, the borders and the bands are read at exact widths,** so a cloth whose rounds are
  uneven may show none, or a longer repeat or a border that it never had. A join in it can
  then be Firm, with no warning. An offer by the repeat alone is always exact.
- **Stripes that reach no selvedge are never a border.** Until a piece with that selvedge is on the
  table they hide the repeat. Unless two whole rounds show, a join beside them can be Firm, with no
  warning.
- **A fragment that has a border of its own** is offered only where it shares stripes.
- **One shared color under 5 cm wide is no match** between two striped pieces, unless the repeat
  bears it out. That place isn't offered and casts no doubt, so a wrong one can still be Firm.
- **Two fragments that split along a warp thread** share no stripe, so only the repeat can offer
  them side by side. Without one, the second can't be laid, even as a guess.
- **The search's cloth may be well over the smallest.** With no finished edges and an empty table,
  it has been about a third too large in area.
- **The search may turn a firm piece into a guess,** by adding one that gives it a second position
  or a near match. It may also take ticks away, or send a guess to the tray, and says none of this.
- **A tick may turn another piece into a guess,** as a fitting edge would. The ticked piece may have
  first claim over it, or give it a second position once the guesses are lifted.
- **A band other than the field** needs two whole rounds on the table.
- **A piece that lies 5 mm from a closer near position** is offered neither that nor the other
  resting places along its own threads. Lift it to see the closer ones.
- **If the reference is the piece that's mismeasured,** all that share those threads are guesses.
- **A large study is slow.** Each change surveys the whole study again. With 40 fragments of a
  130 × 250 cm cloth, that takes up to 1.5 s in Chromium with the sample's stripes, about 2 s if
  the cloth is plain, and 5 s if it's pinstriped. Once anything is ticked, it can take half as long
  again. Searching the pinstriped one from an empty table took 100 s, and froze the page for 11 s at
  a time.
- **Dragging doesn't reach every position.** Of two with the same center, it takes the first that's
  listed, so it may turn a piece round and take its ticks. Click the offer instead.
- **The tracing sheet can't be zoomed.** At 130 cm wide, a drawn edge may be 1 cm out, and clicks
  1.5 cm apart may make one corner. Going on from where the pen was lifted drags the last corner.
- **On a large cloth, names are small on the screen, and the table's stitches run together.** The
  mounting diagram keeps its stitches apart, and its names are large in the saved drawing.
- **A long title is cut off** in the saved drawing.

## The code

In site/src, rules/ has the rules, drawing/ has the geometry of the pictures, and views/ has the
markup. bench.stet holds the open study, and words.stet has the page's sentences.

A `Fragment` is a record, a `Cutout` is its cells either way up, and a `Piece` is a cutout at a
position. A `Trial` is a cutout that's being tried among the other pieces. A cloth is the whole
textile. After each change, rules/survey.stet works out all that the page shows, from these parts.

| The question | The code in rules/ | What its claims mean |
|-|-|-|
| Where does it match exactly? | matching.stet, resting.stet | match_rule.stet |
| Where does it nearly match? | near_matching.stet, likeness.stet | near_rule.stet |
| Which positions are offered? | offering.stet | offer_rule.stet |
| Is it Firm? | certainty.stet, alternatives.stet, firm_group.stet | firm_rule.stet |
| Why is it a Guess? | doubt.stet | It's only tested. |

The spec functions in the last column, and the slow models in the tests, look like copies of the
code. Keep them apart from it, so that one slip can't change both. The longer lemmas are in
rules/proofs/.

The page uses Stet's look, icons, dialogs, toasts, tabs, menus, tooltips, shortcuts, file buttons,
data table, sortable list, zoomable frame and undo. It leaves out extra/panes, since the side panel
has to move below the table on a phone, and the table can already be zoomed. The tray and the offers
are lists of buttons and not data tables, since an offer's place in the list is its number.
