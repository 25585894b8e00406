# Textile Fragment Layout Table

A measured table for trying arrangements of ancient cloth fragments without handling them. It offers
each position where a fragment's stripes agree with the pieces already placed, keeps firm joins apart
from guesses, and gives the smallest cloth that the arrangement could have come from.

It's a web page with no server, written in Stet. Stet's pages are experimental, and this one has only
been tried in Chromium.

    stet run --watch    # serves it at http://127.0.0.1:8080
    stet test           # runs the tests
    stet prove          # proves the claims

## Using it

It opens on an invented sample. For your own textile, choose **Study**, then **Start a new study**.

1. **Trace a fragment,** over a photo if you have one. Drag along a warp thread to give its
   direction, list its stripes, and tick any finished edges.
2. **Pick a fragment** in the tray to see its numbered positions. Click one, or drag the fragment
   near it. Drag a piece back to the tray to lift it. Ctrl+Z undoes.
3. **Search for the smallest cloth** places what it can, and may move your guesses. It builds up to
   four arrangements and keeps the best, so a smaller one may exist.
4. **Mounting diagram** has a drawing and a schedule to print. The saved SVG is at full size.

The browser keeps one study, and you can save it to a file and open it again. Photos aren't kept.

## The rules

1. An offered position matches the recorded stripe colors in exact order, and overlaps no fragment.
2. Nothing is placed beyond a finished edge.
3. A fragment with several matching positions is never labeled firm, however well its edge fits.

The brief leaves the rest open, and the page decides it like this.

- **The grid.** Tracings are snapped to 5 mm cells. The rules, sizes and drawings are all about those
  cells, and not about the pen line. A finished edge is a straight line through the outermost cells.
- **Stripes** run with the warp, and have to agree in width as well as color. Fragments are traced
  face up, so they may be given a half turn but are never flipped.
- **A matching position** shares a change of color with a placed piece, or follows the repeat. One
  shared color is enough if either piece is plain. Stripes can't say how far along the warp a
  fragment lay, so it's slid until it touches a piece. One that has a loom end, or nothing to touch,
  may lie level with the end of the layout instead.
- **The repeat** is read from the placed pieces, once a whole stripe and its neighbors recur and no
  stripe breaks the pattern. Past a side that has no selvedge, only its next round is offered.
- **The reference** is the first piece on the table, and the others are measured from it.
- **A firm piece** has one matching position, and would still have just that one if every guess were
  lifted. Its torn edge also fits the reference or another firm piece. Any other piece is a guess.
  This is worked out again after each change, so a firm piece can become a guess.
- **Edges fit** if they're within 5 mm for 5 cm unbroken, or for 3 cm in all and at least half of the
  width that the two pieces share.
- **The smallest cloth** is the rectangle round the placed pieces, with and without the guesses.
  Fragments in the tray aren't counted.

Two questions are open for the conservators. Should stripe widths have a tolerance, for cloth that
has shrunk unevenly? And should a border that differs from the field be left out when reading the
repeat? For now widths are exact, and such a border means that no repeat is found, so only positions
that share stripes with a placed piece count as matching.

## What's proved, and what's only tested

The claims are in site/src/rules. They hold for every input, in any call that doesn't panic.

- No two pieces on the table differ in the color of a shared thread, cover the same cell, or have a
  cell beyond each other's finished edge. Nor would a fragment at any position that's offered for it.
- A fragment's threads have its recorded colors, in order. A half turn reverses them, and moves each
  finished edge to the opposite side.
- The hunt for positions finds every one that the matching rule accepts, and no other.
- The matching rule accepts a firm piece where it lies, and nowhere else.
- The smallest cloth holds the box of each piece that it's given, and some box reaches each side.

The rest is only tested.

- That the matching rule accepts all that it should. It's compared with a slow model on random pairs
  of scraps, and with examples that were worked by hand.
- Snapping a tracing to the grid, turning its outline, finding the repeat and judging whether edges
  fit. So is the rule that no guess can make a piece firm, and the search for the smallest cloth.
- All that the page shows and does, including which pieces it passes to the proved functions. Page
  tests read back its labels, offers, sizes, drawings and schedule. They also try dragging, tracing,
  files, Undo and two tabs at once.

## The code

In site/src, rules/ has the rules, drawing/ has the geometry of the pictures, and views/ has the
markup. bench.stet holds the open study.

The page uses Stet's look, icons, dialogs, toasts, tabs, menus, tooltips, shortcuts, file buttons,
data table, sortable list, zoomable frame and undo. It leaves out extra/panes, since the side panel
has to move below the table on a phone, and the table can already be zoomed. The tray and the offers
are lists of buttons and not data tables, since an offer's place in the list is its number.
