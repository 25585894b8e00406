# Reviews

## 2027-01-08, at 637d6da

I ran the built page in Chromium. I tried ticking, correcting and dragging placed pieces, Undo, two
tabs, full storage, a file cut short, replacing a study and getting it back, odd names and widths,
printing, the saved SVG, 400 random steps, and studies of 40 fragments. I also surveyed 30,000
small random studies with ticks, and searched 10,000. I saw no panic, no lost record, and no Firm
piece that had a second position once it was lifted.

Stripes are in cm, from the left. Unless a case says otherwise:

- **A** is the reference, 5 cm long, with a left selvedge and a top loom end. It's red 2, gold 1.5,
  indigo 2, cream 2, brown 3, traced as a rectangle less a 1 cm square at its top left corner.
- **B** is 5 cm long, with no finished edge, and lies at 0 across, 5 down. It's red 2, gold 1.5,
  indigo 2, traced as a rectangle less a 1 cm square at its bottom right corner. It's Firm.
- **The mantle** is 130 × 250 cm, with four finished edges and the sample's stripes. It's torn into
  8 ragged bands of 5 fragments, each laid where it came from.

### Bugs, worst first

**1. Correcting the top or left edge of a placed fragment moves the rest of it.** README.md says
that a corrected fragment stays where it lies unless it breaks a rule. None of these corrections
breaks one where the cloth lies, so in each both pieces should stay, and B should still be Firm.

- Edit A, and drag its two top corners 5 mm down. Its seam with B is untouched, so the cloth is
  now 10.5 × 9.5 cm. With no warning, A slides 5 mm away from B, B becomes a Guess, and the sizes
  are 10.5 × 4.5 cm and 10.5 × 10 cm.
- Drag those corners 5 mm up instead. The cloth is 10.5 × 10.5 cm. The page says that A no longer
  fits, sends it to the tray, and makes B the reference.
- Make B gold 1, indigo 2, cream 2, at 2.5 across. Edit it, drag its two left corners 5 mm to the
  left, and make the gold 1.5. It agrees with A in every thread, and now begins at 2 across. With no
  warning, all its threads move 5 mm to the right. It becomes a Guess, and the schedule has it at
  2.5 across, with a difference of "1.5 cm from A" that isn't in the cloth.

**2. On a large cloth, the mounting diagram hides what it's meant to show.** It's "to plot and lay
under the mount", so each fragment's name and outline should be readable at full size.

- Name the mantle's fragments WK-310-01a to WK-310-40a. Each name tag covers the end of the one to
  its left, with its number and any "?". Only the last of each band can be read whole, so most of
  the 40 can't be told apart.
- In the mantle, each firm join is a solid band of stitches about 7 cm deep, which covers both torn
  edges. A guessed join's edges can still be seen.
- Lay a scrap of 5.5 × 5 cm called T-03, as a guess, between two fragments that are 125 and 120 cm
  long. Its tag is 24 × 9 cm, and hides the whole scrap.

**3. A pinstriped cloth is three times as slow as README.md's limit.** Give the mantle the stripes
tan 1, brown 0.5, repeated. README.md says that a change takes up to 1.5 s at this size. Lifting a
piece froze the page for 4.8 s, and Undo for 4.5 s. With the sample's stripes, or plain, the whole
study opened in 1.3 s. With no finished edges and an empty table, the search took 101 s, and the
page froze for up to 11 s at a time.

**4. Dragging doesn't reach every position, and can turn a piece round.** Beside A alone, record a
measured rectangle of plain brown, 1 × 5 cm. Lay it at "8 across, 5 down, turned", and tick A. Drag
it a little, and let go just where it was. It should stay as it lay, since README.md says that
dragging reaches all the positions. It snaps to the one that isn't turned, and loses its tick.

### For the owner to decide

Each of these follows README.md, but could mislead a conservator.

1. **Should a rectangle that's 1 mm out count as traced?** Make B a measured rectangle, and it's a
   Guess, since an edge wasn't traced. Edit it, and drag a bottom corner by 1 mm, or click 1 mm
   outside its bottom side. No cell changes, and nobody has traced the edge that meets A. But B is
   Firm, and "its torn edge fits". That's all it takes to get past rule 4.
2. **Should a piece be Firm while another fragment fits its place as well?** Put a copy of B in the
   tray. B is Firm, with no word of the rival. Lift B and lay the copy, and the copy is Firm.
3. **Should a stripe be allowed to "fall just past" a selvedge?** Make A black 0.5, red 2, gold 1.5,
   indigo 2, cream 2. Make B red 2.5, gold 1.5, indigo 2, with a left selvedge. B is offered a near
   position at 0 across, though it has no black, and there's no cloth past a selvedge to hold any.
   SPEC.md asks for the colors in exact order. Once laid, B is a Guess.
4. **Is the search close enough to the smallest cloth?** With no finished edges and an empty table,
   it gives 54.5 × 79 cm for the sample, where 68.5 × 48 cm holds the same nine. For the mantle it
   gives a strip of 1153.5 × 37.5 cm. Both are about a third too large in area, though the fragments
   fit together exactly.
5. **Should the search say what it undid?** In 10,000 random studies, it took ticks away in 537,
   sent a placed guess back to the tray in 210, and made a Firm piece a Guess in 77. Its message
   gives only the size and the count. A tick records work under the magnifier.
6. **Two of README.md's limits give a Firm with no warning on the page.**
   - Uneven rounds. Make A red 2, gold 1, indigo 2, red 2, gold 2.5, indigo 2, and B its first three
     stripes. B is Firm. If A's second gold is 1, B has three positions.
   - A border with no selvedge. Make A black 3, red 2, gold 1, indigo 2, red 2, gold 1, indigo 1,
     and B indigo 1.5, red 2, at 6.5 across. B has three positions, but is Firm if A's selvedge is
     lost.
