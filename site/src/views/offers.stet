// A fragment's matching positions, as outlines on the table and as a list, with the same numbers.
import ../bench
import ../drawing/frame { Frame }
import ../drawing/markers
import ../drawing/paths
import ../drawing/showing { shown }
import ../rules/extent { Extent }
import ../rules/piece { Piece }
import ../rules/survey { Entry }
import ../words
import ./cloth { Laid }

// A plain fragment has hundreds of positions, and markers for them all would bury the cloth.
const most_marked = 20

// The offers in the list that are under the pointer, and that have the focus.
var pointed_at: Piece? = none
var focused: Piece? = none

data Mark { number: Int, piece: Piece, is_near: Bool }

fn marks_of(entry: Entry, picked: [Piece?]) -> List<Mark> {
  all = List.filled_by(entry.offers.size, i => {
    Mark { number: i + 1, piece: entry.offers[i].piece, is_near: entry.offers[i].is_near() }
  })

  all.filter(mark => mark.number <= most_marked or picked.has(mark.piece))
}

pub view OffersOnTable(entry: Entry, frame: Frame) {
  live upright = paths.outline_path(entry.cutout.upright.value)
  live turned = paths.outline_path(entry.cutout.turned.value)
  live marks = marks_of(entry, [@pointed_at, @focused])
  live spots =
    markers.spread(@marks.map(mark => paths.center_of(mark.piece)), 4.8 * frame.pen, frame.mat)
  live here = entry.placed?.piece.pose

  // A line that's taken out of the list doesn't hear the pointer or the focus leave it.
  task forget_lost_lines {
    restart on entry.offers

    if not entry.offers.any(offer => offer.piece == @pointed_at) { @pointed_at = none }
    if not entry.offers.any(offer => offer.piece == @focused) { @focused = none }
  }

  pen = frame.pen

  <g class="ghosts" stroke-width={0.22 * pen}>
    for mark in @marks if mark.piece.pose != @here key mark.piece.pose {
      pose = mark.piece.pose
      shape = shown(mark.piece, bench.findings.pieces)
      whole = if pose.is_turned { @turned } else { @upright }
      <path
        d={if shape == mark.piece.shape.value { whole } else { paths.outline_path(shape) }}
        transform="translate({pose.x} {pose.y})"
      />
    }
  </g>
  if bench.previewed is some(piece) and piece.pose != @here {
    <Laid class="preview" piece={piece} among={bench.findings.pieces} ink={:chalk} pen={pen}/>
  }
  for i, mark in @marks if mark.piece.pose != @here key mark.piece.pose {
    (x, y) = @spots.get(i) else continue
    <g
      class="marker"
      class.near={mark.is_near}
      role="presentation"
      transform="translate({x} {y}) scale({pen})"
      on.pointerenter={bench.preview(mark.piece.pose)}
      on.pointerleave={bench.preview(none)}
      on.pointerdown={event.stop_propagation()}
      on.click={bench.place(entry.id, mark.piece.pose)}
    >
      if mark.is_near {
        <rect x="-1.8" y="-1.8" width="3.6" height="3.6"/>
      } else {
        <circle r="2.2"/>
      }
      <text y="0.85">"{mark.number}"</text>
    </g>
  }
}

fn point_at(piece: Piece?) {
  @pointed_at = piece
  bench.preview(piece?.pose)
}

fn focus_on(piece: Piece?) {
  @focused = piece
  bench.preview(piece?.pose)
}

pub view OfferList(entry: Entry, cloth: Extent) {
  if entry.offers.size > most_marked {
    <p class="unmarked">
      "Only the first {most_marked} are marked on the table. Point at another to mark it."
    </p>
  }
  <ol class="offers" aria-label="Matching positions">
    for i, offer in entry.offers key offer.piece.pose {
      pose = offer.piece.pose
      <li>
        <button
          class="plain"
          class.near={offer.is_near()}
          data-offer={i + 1}
          aria-pressed={pose == entry.placed?.piece.pose}
          on.pointerenter={point_at(offer.piece)}
          on.pointerleave={point_at(none)}
          on.focus={focus_on(offer.piece)}
          on.blur={focus_on(none)}
          on.click={bench.place(entry.id, pose)}
        >
          <span class="numeral">"{i + 1}"</span>
          <strong>{words.position(offer.piece, cloth)}</strong>
          <small class.fitting={not offer.close_fits.is_empty()}>
            {words.fit(offer, bench.findings)}
          </small>
          <small class="outcome">{words.size(offer.cloth_size)}</small>
          if offer.is_near() { <small class="difference">{words.nearness(offer)}</small> }
        </button>
      </li>
    }
  </ol>
}
