// Every fragment of the study, whether it's placed or not.
import ../bench
import ../hand
import ../rules/shape { Shape }
import ../rules/survey { Entry }
import ../words
import ./cloth { Woven }

pub view Tray() {
  <ul
    class="tray"
    aria-label="Fragments"
    on.touchmove={if hand.is_holding { event.prevent_default() }}
  >
    for entry in bench.findings.entries {
      <li id="fragment-{entry.id}">
        <button
          class="plain"
          class.placed={entry.placed is not none}
          aria-pressed={bench.selected?.id == entry.id}
          data-fragment={entry.name}
          on.click={bench.select(entry.id)}
          on.pointerdown={hand.press_in_tray(entry.id, event)}
        >
          <Thumbnail shape={entry.cutout.upright.value}/>
          <strong>{entry.name}</strong>
          <Status entry={entry}/>
        </button>
      </li>
    }
  </ul>
}

view Thumbnail(shape: Shape) {
  live pen = F64(max(shape.width(), shape.length)) / 28.0

  <svg viewBox="-1 -1 {shape.width() + 2} {shape.length + 2}" aria-hidden="true">
    <Woven shape={shape} ink={:pencil} pen={@pen}/>
  </svg>
}

pub view Status(entry: Entry) {
  live standing = entry.placed?.standing

  <span
    class="badge"
    class.success={@standing == :firm}
    class.warning={@standing is some(:guess(_))}
    class.waiting={@standing is none}
  >
    if bench.findings.pieces.is_empty() { "Not placed" } else { {words.status(entry)} }
  </span>
}
