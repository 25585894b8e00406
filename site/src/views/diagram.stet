// The mounting diagram, to print or to save.
import browser
import icons { Icon }
import extra/data_table

import ../bench
import ../schedule
import ./plan { Plan }
import ./tray { Status }

fn download_plan() {
  drawing = document.get_element_by_id("plan") else return
  Files.download(File([XMLSerializer().serialize_to_string(drawing)], "{bench.current.title}.svg"))
}

pub view Diagram() {
  live left_out =
    bench.findings.entries.filter(entry => entry.placed is none).map(entry => entry.name)

  <article class="diagram">
    if bench.findings.pieces.is_empty() {
      <p class="empty">"Lay a fragment on the table, and its mounting diagram will appear here."</p>
    } else {
      <header class="row">
        <p class="muted">"The saved drawing is at full size, to plot and lay under the mount."</p>
        <button class="end" on.click={download_plan()}>
          <Icon name={icons.download}/>"Save as SVG"
        </button>
        <button on.click={Window.print()}><Icon name={icons.printer}/>"Print"</button>
      </header>
      <Plan title={bench.current.title} survey={bench.findings}/>
      <Schedule/>
      <p class="muted">
        "Positions are in cm, from the cloth’s top left corner to each fragment’s leftmost and topmost threads."
      </p>
      if not @left_out.is_empty() {
        <p class="left-out">"Not placed, and not counted in the size: {@left_out.join(", ")}."</p>
      }
    }
  </article>
}

view Schedule() {
  live columns = [
    data_table.column("name", "Fragment"),
    data_table.column("standing", "Standing"),
    data_table.column("across", "Across", numeric: true),
    data_table.column("down", "Down", numeric: true),
    data_table.column("size", "Size", sortable: false),
    data_table.column("firm_joins", "Firm joins", sortable: false),
    data_table.column("guessed_joins", "Guessed joins", sortable: false),
    data_table.column("difference", "Difference", sortable: false),
    data_table.column("reason", "Why it’s a guess", sortable: false),
  ]
  live lines = schedule.lines_of(bench.findings)

  // Every line is on one page, so that all of them are printed.
  var order = data_table.Query {}
  live query = data_table.Query { ..@order, page_size: max(@lines.size, 1) }
  live listing =
    data_table.table(@lines, line => "{line.id}", @columns, @query, on.query: @order = value)

  <data_table.Table table={@listing} label="Mounting schedule">
    view cell(line, field) {
      if field == "standing" and bench.findings.entry(line.id) is some(entry) {
        <Status entry={entry}/>
      } else {
        "{@listing.cell_text(line, field)}"
      }
    }
  </data_table.Table>
}
