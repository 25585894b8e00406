// A fragment's matching positions, as outlines on the table and as a list, with the same numbers.
import ../bench
import ../drawing/markers
import ../drawing/paths
import ../rules/extent { Extent }
import ../rules/survey { Entry }
import ../words
import ./cloth { Laid }

pub view OffersOnTable(entry: Entry, pen: F64) {
  live upright = paths.outline_path(entry.cloth.upright.value)
  live turned = paths.outline_path(entry.cloth.turned.value)
  live spots = markers.spread(entry.offers.map(offer => paths.center_of(offer.piece)), 4.8 * pen)
  live here = entry.placed?.piece.pose

  <g class="ghosts" stroke-width={0.22 * pen}>
    for offer in entry.offers if offer.piece.pose != @here key offer.piece.pose {
      pose = offer.piece.pose
      <path
        d={if pose.is_turned { @turned } else { @upright }}
        transform="translate({pose.x} {pose.y})"
      />
    }
  </g>
  if bench.previewed is some(piece) and piece.pose != @here {
    <Laid class="preview" piece={piece} ink={:chalk} pen={pen}/>
  }
  for i, offer in entry.offers if offer.piece.pose != @here key offer.piece.pose {
    (x, y) = @spots.get(i) else continue
    <g
      class="marker"
      role="presentation"
      transform="translate({x} {y}) scale({pen})"
      on.pointerenter={bench.preview(offer.piece.pose)}
      on.pointerleave={bench.preview(none)}
      on.pointerdown={event.stop_propagation()}
      on.click={bench.place(entry.id, offer.piece.pose)}
    >
      <circle r="2.2"/>
      <text y="0.85">"{i + 1}"</text>
    </g>
  }
}

pub view OfferList(entry: Entry, cloth: Extent) {
  <ol class="offers" aria-label="Matching positions">
    for i, offer in entry.offers key offer.piece.pose {
      pose = offer.piece.pose
      <li>
        <button
          class="plain"
          data-offer={i + 1}
          aria-pressed={pose == entry.placed?.piece.pose}
          on.pointerenter={bench.preview(pose)}
          on.pointerleave={bench.preview(none)}
          on.focus={bench.preview(pose)}
          on.blur={bench.preview(none)}
          on.click={bench.place(entry.id, pose)}
        >
          <span class="numeral">"{i + 1}"</span>
          <strong>{words.position(offer.piece, cloth)}</strong>
          <small class.fitting={not offer.close_fits.is_empty()}>
            {words.fit(offer, bench.findings)}
          </small>
          <small class="outcome">{words.size(offer.cloth_size)}</small>
        </button>
      </li>
    }
  </ol>
}
