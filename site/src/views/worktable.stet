// The measured table, with the placed pieces on it.
import extra/zoomable { Zoomable }
import ../bench
import ../drawing/labels { labels_of, reach }
import ../drawing/paths
import ../hand
import ../rules/piece { Pose }
import ../drawing/frame { Frame }
import ./cloth { Differences, Laid, Names, Stitches, Texture }
import ./mat { GhostCloth, RepeatStrip, Rulers }
import ./offers { OffersOnTable }

live names = labels_of(bench.findings, bench.framing)

fn view_box(shown: Frame, right: F64) -> Text {
  (mat, margin) = (shown.mat, 8.0 * shown.pen)
  corner = "{F64(mat.left) - margin} {F64(mat.top) - margin}"
  "{corner} {right - F64(mat.left) + 1.5 * margin} {F64(mat.length()) + 2.0 * margin}"
}

pub view Worktable() {
  <div class="worktable dark">
    <Zoomable label="Layout table" fills wheel_zooms>
      <svg
        id="table"
        viewBox={view_box(bench.framing, reach(@names, bench.framing))}
        role="img"
        aria-label="The placed fragments"
      >
        <defs><Texture/></defs>
        <Rulers frame={bench.framing} ink={:chalk}/>
        if bench.findings.repeat is some(repeat) {
          <RepeatStrip frame={bench.framing} repeat={repeat} ink={:chalk}/>
        }
        if not bench.findings.pieces.is_empty() {
          <GhostCloth frame={bench.framing} pieces={bench.findings.pieces} ink={:chalk}/>
        }
        <Pieces pen={bench.framing.pen}/>
        if bench.selected is some(entry) { <OffersOnTable entry={entry} frame={bench.framing}/> }
        <Carried/>
      </svg>
    </Zoomable>
    if bench.findings.pieces.is_empty() {
      <p class="bare">"Trace a fragment, and lay it here to begin."</p>
    } else {
      <Legend/>
    }
  </div>
}

view Pieces(pen: F64) {
  for piece in bench.findings.pieces {
    <Laid
      class="piece"
      role="presentation"
      class.selected={bench.selected?.id == piece.id}
      class.leaving={
        bench.previewed is some(moved) and moved.id == piece.id and moved.pose != piece.pose
      }
      on.click={bench.select(piece.id)}
      on.pointerdown={hand.press_on_table(piece, event)}
      data-name={bench.findings.name_of(piece.id)}
      piece={piece}
      among={bench.findings.pieces}
      ink={:chalk}
      pen={pen}
      is_guess={bench.findings.is_guess(piece.id)}
    />
  }
  <Differences survey={bench.findings} frame={bench.framing} ink={:chalk}/>
  <Stitches joins={bench.findings.joins()} ink={:chalk} pen={pen}/>
  <Names labels={@names} survey={bench.findings} ink={:chalk}/>
}

view Carried() {
  if bench.selected is some(entry) and hand.center is some((x, y)) {
    piece = bench.previewed else entry.cutout.at(Pose {})
    (from_x, from_y) = paths.center_of(piece)
    <g class="carried" transform="translate({x - from_x} {y - from_y})">
      <Laid piece={piece} among={[]} ink={:chalk} pen={bench.framing.pen}/>
    </g>
  }
}

view Legend() {
  <ul class="legend" aria-label="Key">
    <li class="firm">"Firm join"</li>
    <li class="guess">"Guess"</li>
    <li class="edge">"Finished edge"</li>
    if not bench.findings.differing_threads().is_empty() {
      <li class="differ">"Threads differ"</li>
    }
    <li class="offered">"Matching position"</li>
    if bench.findings.entries.any(entry => entry.near_count() > 0) {
      <li class="near">"Near position, 5 mm out"</li>
    }
  </ul>
}
