// The measured table, with the placed pieces on it.
import extra/zoomable { Zoomable }
import ../bench
import ../drawing/frame { Frame }
import ./cloth { Laid, NameTag, Stitches, Texture }
import ./mat { GhostCloth, RepeatStrip, Rulers }
import ./offers { OffersOnTable }

// The mat has room for every fragment's offers, so it holds still as the selection changes.
live framing = Frame(
  bench.findings.pieces,
  bench.findings.entries.flat_map(entry => entry.offers.map(offer => offer.piece)),
)

fn view_box(shown: Frame) -> Text {
  (mat, margin) = (shown.mat, 8.0 * shown.pen)
  corner = "{F64(mat.left) - margin} {F64(mat.top) - margin}"
  "{corner} {F64(mat.width()) + 1.5 * margin} {F64(mat.length()) + 2.0 * margin}"
}

pub view Worktable() {
  <div class="worktable dark">
    <Zoomable label="Layout table" fills wheel_zooms>
      <svg id="table" viewBox={view_box(@framing)} role="img" aria-label="The placed fragments">
        <defs><Texture/></defs>
        <Rulers frame={@framing} ink={:chalk}/>
        if bench.findings.repeat is some(repeat) {
          <RepeatStrip frame={@framing} repeat={repeat} ink={:chalk}/>
        }
        if not bench.findings.pieces.is_empty() {
          <GhostCloth frame={@framing} pieces={bench.findings.pieces} ink={:chalk}/>
        }
        <Pieces pen={@framing.pen}/>
        if bench.selected is some(entry) { <OffersOnTable entry={entry} pen={@framing.pen}/> }
      </svg>
    </Zoomable>
  </div>
}

view Pieces(pen: F64) {
  for piece in bench.findings.pieces {
    <Laid
      class="piece"
      role="presentation"
      class.selected={bench.selected?.id == piece.id}
      class.leaving={
        bench.previewed is some(moved) and moved.id == piece.id and moved.pose != piece.pose
      }
      on.click={bench.select(piece.id)}
      data-name={bench.findings.name_of(piece.id)}
      piece={piece}
      ink={:chalk}
      pen={pen}
      is_guess={bench.findings.is_guess(piece.id)}
    />
  }
  <Stitches joins={bench.findings.joins()} ink={:chalk} pen={pen}/>
  for piece in bench.findings.pieces {
    <NameTag
      piece={piece}
      name={bench.findings.name_of(piece.id)}
      is_guess={bench.findings.is_guess(piece.id)}
      ink={:chalk}
      pen={pen}
    />
  }
}
