// The selected fragment: its record, how it stands, and where it could go.
import icons { Icon }
import widgets/dialog

import ../bench
import ../rules/extent { box_of, extent_of }
import ../rules/piece { Piece, Pose }
import ../rules/stripes { Stripe }
import ../rules/survey { Entry }
import ../words
import ./editor
import ./offers { OfferList }
import ./tray { Status }

pub view Inspector() {
  <section class="inspector" aria-label="Selected fragment" tabindex="-1">
    if bench.selected is some(entry) {
      <Summary entry={entry}/>
      <Choices entry={entry}/>
      if entry.placed is some(placed) { <TickBoxes key={entry.id} piece={placed.piece}/> }
    } else {
      <h2>"No fragments yet"</h2>
      <p class="advice">
        "Trace the largest fragment first, since its stripes will say the most about the rest."
      </p>
    }
  </section>
}

view Summary(entry: Entry) {
  <header><h2>{entry.name}</h2><Status entry={entry}/></header>
  <p class="facts">
    "{words.size(box_of(entry.cutout.at(Pose {})))} · {words.edges(entry.cutout.upright.edges)}"
  </p>
  if bench.current.fragment(entry.id) is some(fragment) { <StripeBar stripes={fragment.stripes}/> }
  <div class="row">
    <button class="small" on.click={editor.begin(entry.id)}>
      <Icon name={icons.pencil}/>"Edit"
    </button>
    if entry.placed is not none {
      <button class="small" on.click={bench.lift(entry.id)}>
        <Icon name={icons.arrow_up_from_line}/>"Lift off"
      </button>
    }
    <button class="small ghost end" on.click={ask_to_delete(entry.id)}>
      <Icon name={icons.trash_2}/>"Delete"
    </button>
  </div>
}

action ask_to_delete(id: u32) {
  skip if running

  seen = copy bench.current
  question = "Delete the record of {bench.findings.name_of(id)}?"
  if not await dialog.confirm(question, accept: "Delete it", is_destructive: true) { return }
  if bench.is_unchanged_since(seen) { bench.delete(id) }
}

view StripeBar(stripes: [Stripe]) {
  live names = stripes.map(stripe => "{stripe.dye.label} {words.cm(stripe.width)} cm")

  <div class="stripe-bar" role="img" aria-label={@names.join(", ")}>
    for i, stripe in stripes key i {
      <span
        data-tip={@names.get(i)}
        style.flex-grow="{stripe.width}"
        style.background-color={stripe.dye.color}
      ></span>
    }
  </div>
}

view Choices(entry: Entry) {
  if extent_of(bench.findings.pieces) is some(cloth) {
    <p class="advice" role="status">{words.advice(entry, bench.findings)}</p>
    if not entry.offers.is_empty() {
      <h3 class="eyebrow"><span>"Position, in cm"</span><span>"Smallest cloth"</span></h3>
      <OfferList entry={entry} cloth={cloth}/>
    }
  } else {
    <p class="advice">
      "The table is empty. Start with a large fragment, or one that has a finished edge."
    </p>
    <button on.click={bench.place(entry.id, Pose {})}>"Lay it down first"</button>
  }
}

// These come after the offers, so that laying a piece doesn't move the list under the pointer.
view TickBoxes(piece: Piece) {
  live boxes = bench.findings.tick_boxes(piece)

  if not @boxes.is_empty() {
    <fieldset class="ticks">
      <legend class="eyebrow">"Checked by eye"</legend>
      for box in @boxes {
        <label>
          <input
            type="checkbox"
            checked={box.is_checked}
            on.change={bench.set_tick(piece.id, box.id, checked)}
          />
          {box.name}
        </label>
      }
    </fieldset>
  }
}
