// The editor's list of stripes.
import icons { Icon }
import extra/sortable { Sortable }

import ../draft { Draft, StripeRow }
import ../rules/stripes { Dye }
import ../words { cm }

pub view StripeList(edit draft: Draft) {
  live traced = @draft.traced_width()
  live striped = @draft.striped_width()

  fn add(dye: Dye) {
    @draft.add_stripe(dye)
    Window.scroll_into_view("end-of-stripes")
  }

  <section class="stripes">
    <h3 class="eyebrow">"3 · Stripes, from left to right"</h3>
    <div class="dyes">
      for dye in Dye.all {
        <button
          type="button"
          class="plain"
          aria-label="Add {dye.label}"
          data-tip={dye.label}
          style.background-color={dye.color}
          on.click={add(dye)}
        ></button>
      }
    </div>
    <div class="rows">
      if @draft.rows.is_empty() {
        <p class="muted">"Pick a color above for each stripe in turn."</p>
      }
      <Rows rows={edit @draft.rows}/>
      <div id="end-of-stripes"></div>
    </div>
    <div class="row">
      <span class="total">"{cm(@striped)} of {cm(@traced)} cm"</span>
      if @draft.can_fill() and @striped > @traced {
        <button type="button" class="small" on.click={@draft.fill(:stretch)}>"Trim to fit"</button>
      } else if @draft.can_fill() {
        <button type="button" class="small" on.click={@draft.fill(:repeat)}>
          "Repeat to fill"
        </button>
        <button type="button" class="small" on.click={@draft.fill(:stretch)}>
          "Stretch the last"
        </button>
      }
    </div>
  </section>
}

view Rows(edit rows: List<StripeRow>) {
  <Sortable
    items={@rows}
    id={row => row.id}
    name={row => "{row.dye.label} stripe"}
    label="Stripes"
    by_handle_only
    on.move={value.apply(edit @rows, row => row.id)}
  >
    view row(shown) {
      if @rows.find_where(it => it.id == shown.id) is some(i) {
        <Row number={i + 1} row={edit @rows[i]} on.remove={@rows.retain(it => it.id != shown.id)}/>
      }
    }
  </Sortable>
}

view Row(number: Int, edit row: StripeRow, on.remove) {
  <div class="stripe">
    <span class="swatch" style.background-color={@row.dye.color}></span>
    <select aria-label="Color of stripe {number}" value={edit @row.dye}>
      for dye in Dye.all { <option value={dye.name}>{dye.label}</option> }
    </select>
    <input
      inputmode="decimal"
      aria-label="Width of stripe {number}"
      aria-invalid={@row.stripe() is none}
      value={edit @row.width_cm}
    />
    <span class="muted">"cm"</span>
    <button
      type="button"
      class="ghost icon small"
      aria-label="Remove stripe {number}"
      on.click={on.remove()}
    >
      <Icon name={icons.x}/>
    </button>
  </div>
}
