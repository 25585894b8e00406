# Reviews

## 2027-01-08, at 637d6da

I ran the built page in Chromium. I tried ticking, correcting and dragging placed pieces, Undo, two
tabs, full storage, a file cut short, replacing a study and getting it back, odd names and widths,
printing, the saved SVG, 400 random steps, and studies of 40 fragments. I also surveyed 30,000
small random studies with ticks, and searched 10,000. I saw no panic, no lost record, and no Firm
piece that had a second position once it was lifted.

Stripes are in cm, from the left. Unless a case says otherwise:

- **A** is the reference, 5 cm long, with a left selvedge and a top loom end. It's red 2, gold 1.5,
  indigo 2, cream 2, brown 3, traced as a rectangle less a 1 cm square at its top left corner.
- **B** is 5 cm long, with no finished edge, and lies at 0 across, 5 down. It's red 2, gold 1.5,
  indigo 2, traced as a rectangle less a 1 cm square at its bottom right corner. It's Firm.
- **The mantle** is 130 × 250 cm, with four finished edges and the sample's stripes. It's torn into
  8 ragged bands of 5 fragments, each laid where it came from.

### Bugs, worst first

**1. Correcting the top or left edge of a placed fragment moves the rest of it.** README.md says
that a corrected fragment stays where it lies unless it breaks a rule. None of these corrections
breaks one where the cloth lies, so in each both pieces should stay, and B should still be Firm.

- Edit A, and drag its two top corners 5 mm down. Its seam with B is untouched, so the cloth is
  now 10.5 × 9.5 cm. With no warning, A slides 5 mm away from B, B becomes a Guess, and the sizes
  are 10.5 × 4.5 cm and 10.5 × 10 cm.
- Drag those corners 5 mm up instead. The cloth is 10.5 × 10.5 cm. The page says that A no longer
  fits, sends it to the tray, and makes B the reference.
- Make B gold 1, indigo 2, cream 2, at 2.5 across. Edit it, drag its two left corners 5 mm to the
  left, and make the gold 1.5. It agrees with A in every thread, and now begins at 2 across. With no
  warning, all its threads move 5 mm to the right. It becomes a Guess, and the schedule has it at
  2.5 across, with a difference of "1.5 cm from A" that isn't in the cloth.

**2. On a large cloth, the mounting diagram hides what it's meant to show.** It's "to plot and lay
under the mount", so each fragment's name and outline should be readable at full size.

- Name the mantle's fragments WK-310-01a to WK-310-40a. Each name tag covers the end of the one to
  its left, with its number and any "?". Only the last of each band can be read whole, so most of
  the 40 can't be told apart.
- In the mantle, each firm join is a solid band of stitches about 7 cm deep, which covers both torn
  edges. A guessed join's edges can still be seen.
- Lay a scrap of 5.5 × 5 cm called T-03, as a guess, between two fragments that are 125 and 120 cm
  long. Its tag is 24 × 9 cm, and hides the whole scrap.

**3. A pinstriped cloth is three times as slow as README.md's limit.** Give the mantle the stripes
tan 1, brown 0.5, repeated. README.md says that a change takes up to 1.5 s at this size. Lifting a
piece froze the page for 4.8 s, and Undo for 4.5 s. With the sample's stripes, or plain, the whole
study opened in 1.3 s. With no finished edges and an empty table, the search took 101 s, and the
page froze for up to 11 s at a time.

**4. Dragging doesn't reach every position, and can turn a piece round.** Beside A alone, record a
measured rectangle of plain brown, 1 × 5 cm. Lay it at "8 across, 5 down, turned", and tick A. Drag
it a little, and let go just where it was. It should stay as it lay, since README.md says that
dragging reaches all the positions. It snaps to the one that isn't turned, and loses its tick.

### For the owner to decide

Each of these follows README.md, but could mislead a conservator.

1. **Should a rectangle that's 1 mm out count as traced?** Make B a measured rectangle, and it's a
   Guess, since an edge wasn't traced. Edit it, and drag a bottom corner by 1 mm, or click 1 mm
   outside its bottom side. No cell changes, and nobody has traced the edge that meets A. But B is
   Firm, and "its torn edge fits". That's all it takes to get past rule 4.
2. **Should a piece be Firm while another fragment fits its place as well?** Put a copy of B in the
   tray. B is Firm, with no word of the rival. Lift B and lay the copy, and the copy is Firm.
3. **Should a stripe be allowed to "fall just past" a selvedge?** Make A black 0.5, red 2, gold 1.5,
   indigo 2, cream 2. Make B red 2.5, gold 1.5, indigo 2, with a left selvedge. B is offered a near
   position at 0 across, though it has no black, and there's no cloth past a selvedge to hold any.
   SPEC.md asks for the colors in exact order. Once laid, B is a Guess.
4. **Is the search close enough to the smallest cloth?** With no finished edges and an empty table,
   it gives 54.5 × 79 cm for the sample, where 68.5 × 48 cm holds the same nine. For the mantle it
   gives a strip of 1153.5 × 37.5 cm. Both are about a third too large in area, though the fragments
   fit together exactly.
5. **Should the search say what it undid?** In 10,000 random studies, it took ticks away in 537,
   sent a placed guess back to the tray in 210, and made a Firm piece a Guess in 77. Its message
   gives only the size and the count. A tick records work under the magnifier.
6. **Two of README.md's limits give a Firm with no warning on the page.**
   - Uneven rounds. Make A red 2, gold 1, indigo 2, red 2, gold 2.5, indigo 2, and B its first three
     stripes. B is Firm. If A's second gold is 1, B has three positions.
   - A border with no selvedge. Make A black 3, red 2, gold 1, indigo 2, red 2, gold 1, indigo 1,
     and B indigo 1.5, red 2, at 6.5 across. B has three positions, but is Firm if A's selvedge is
     lost.

## 2027-01-08, a second review, at e69f5fe

The code hasn't changed, so the bugs above stand. I ran the built page in Chromium, and looked where
that review didn't: tracings that don't line up with the grid, fragments that aren't convex, wide
plain fields, and lost cloth between two tears. I also tried the tracing sheet at several widths and
over a photo, odd numbers in its boxes, Escape and Ctrl+Z in the editor, double clicks, dragging
while zoomed, printing long names in dark mode, and up to 204 fragments, where a lift took 5 s. In
200 random studies, a separate program checked the overlaps, finished edges and sizes, and found
nothing wrong. I saw no panic and no lost record.

Corners are (across, down), and all measures are in cm. A and B are as above, unless they're given.

### Bugs, worst first

**1. A perfect tracing loses its true position, depending on where it's drawn on the sheet.** In
each case the outline is only moved, so it's the same fragment, and it still fits its neighbors
exactly. It should be offered where it came from. README.md says that the rules are about 5 mm
cells, but gives no such limit, and a conservator can't know which millimeter to start on.

- Save the sample to a file, add 1 mm to every `y` in T-06's outline, and open it. T-06 had one
  position, at 0 across, 26.5 down, where it was Firm. Now it's "No match", and may "be from another
  cloth". It's the same with 2, 3 or 4 mm.
- Do that to T-05 instead. Its true position, at 20.5 across, 15 down, is gone with no warning. The
  five wrong ones are left.
- Do that to T-04, and lift it. Its true position, at 33.5 across, is gone. It's offered at 34, with
  a difference of 0.5 cm that isn't in the cloth.
- I moved each of the sample's nine true outlines by a random 0 to 4 mm each way, and laid them in
  order. In 25 of 30 tries, some fragment had no offer within 0.5 across and 2 along of its true
  place. With no move, all nine went together.

**2. The mounting diagram can put one fragment's name on another.** This happens on a small cloth
with short names, unlike bug 2 above. Each name should be on its own fragment.

- T-01 is a 20 × 20 square, less a notch from (5, 5) to (15, 20). It has a left selvedge and a top
  loom end, and is red 4, gold 3, indigo 3, cream 3, brown 3, green 4. T-02 is 10 × 8, less a 1 cm
  square at its bottom right corner, and is gold 2, indigo 3, cream 3, brown 2. Lay T-02, and then
  T-01 round it. The small piece is labeled "T-01", which covers its own name, and the large piece
  has no label. Laid in the other order, T-01's name is the one that's covered.

**3. The saved SVG cuts off a long title.** Call a study of a 60 × 80 cloth "Wari Kayan necropolis,
mummy bundle 310, warp-striped mantle, specimen 48b", and save its diagram. The whole title should
be there, since it says which textile the drawing is for. It runs off the edge after "specimen 4".

### For the owner to decide

Each of these follows README.md, but could mislead a conservator. The first two give a wrong Firm.

1. **Should a tear through a wide plain stripe count as a match?** A 60 × 20 cloth is red 2, gold 1,
   indigo 2, brown 50, indigo 2, gold 1, red 2. It's torn along (20, 0), (20, 10), (40, 10),
   (40, 20). Each half has its selvedge and the top loom end. With the left half laid, the right is
   never offered its true place, where 20 cm of edge fits, since they share only brown. Its one offer
   is turned, at 0 across, 20 down. There it's Firm, the cloth is 40 × 40 from firm joins, and "Two
   loom ends fix its length". If both halves have the bottom loom end too, it's "No match".
2. **Is 5 cm of contact enough for Firm, however wide the pieces are?** README.md warns only of
   fairly straight edges. I took the two ends of a 60 × 100 cloth with the sample's stripes, and lost
   its middle. Each tear had a corner every 5 cm, up to 3 cm either way at random. The unrelated ends
   were Firm in 17 of 60 tries, and in 53 of 300 over five kinds of tear. In one, they met for about
   6 cm of the 60 and gaped by 10 cm elsewhere. The page gave 60 × 43.5, and said "Finished edges fix
   both its width and its length".
3. **Should finished edges have the 5 mm of slack that stripes have?** Give A both selvedges. Give B
   both too, and A's stripes, but with brown 3.5. B is "No match", and may "be from another cloth".
   With brown 3, its edge fits. Two pieces that each have both loom ends are refused in the same way
   if their lengths are 5 mm apart.
4. **Should a repeat that's seen in the tray cast doubt?** Make A just red 2, gold 1.5, indigo 2, and
   put a fragment with three rounds of that in the tray. B is Firm until that fragment is laid.
5. **Should pieces that could swap places be Firm?** Give three copies of B all of A's stripes, and
   the third a bottom loom end. Lay them in a column below A. All three are Firm, whichever of the
   first two is on top, since positions are counted for one piece at a time.
6. **Should there be a way to lay a piece that split along a warp thread?** Beside A alone, record
   green 2, rose 3.5, with a right selvedge and a top loom end. It's "No match", so it can't be put
   in the diagram or the size, even as a guess.
7. **Is the tracing sheet fine enough for a large fragment?** It can't be zoomed. On a 130 cm sheet,
   a wavy edge that was drawn exactly was kept up to 11 mm out, though edges must fit within 5 mm.
   Ten clicks 1.5 cm apart made five corners. On the 30 cm sheet, lifting the pen and going on from
   the same spot drags the last corner, and draws nothing.
