// What's drawn on the tracing sheet, in millimeters.
import ../draft { Draft }
import ../drawing/paths
import ../rules/shape { Column, Shape }
import ../rules/stripes { cell_mm, column_dyes }
import ../rules/tracing { Cells }

pub view SheetDrawing(draft: Draft, width_cm: Int, is_over_photo: Bool) {
  live pen = F64(width_cm) / 10.0
  live cells = draft.tracing().cells()

  <Grid width_cm={width_cm} pen={@pen}/>
  if not @cells.columns.is_empty() {
    <g transform="rotate({draft.warp else 0}) scale({cell_mm}) translate({@cells.left} {@cells.top})">
      <g opacity={if is_over_photo { 0.45 } else { 1.0 }}>
        <Swatch draft={draft} cells={@cells} pen={@pen / F64(cell_mm)}/>
      </g>
      <Bearings
        width={F64(@cells.columns.size)}
        length={F64(@cells.length)}
        warp={draft.warp else 0}
        pen={@pen / F64(cell_mm)}
      />
    </g>
  }
  <polygon
    class="traced"
    points={draft.outline.map(point => "{point.x},{point.y}").join(" ")}
    stroke-width={0.25 * @pen}
  />
  for i, point in draft.outline key i {
    <circle
      class="corner"
      class.latest={i + 1 == draft.outline.size}
      cx={point.x}
      cy={point.y}
      r={0.65 * @pen}
      stroke-width={0.2 * @pen}
    />
  }
}

view Grid(width_cm: Int, pen: F64) {
  live step = if width_cm <= 60 { 1 } else { 4 }

  <g class="grid" font-size={2.2 * pen}>
    for n in 1..width_cm.ceil_div(@step) {
      mm = n * @step * 10
      <path
        d="M{mm} 0v{width_cm * 10}M0 {mm}h{width_cm * 10}"
        stroke-width={if n % 5 == 0 { 0.25 * pen } else { 0.08 * pen }}
      />
      if n % 5 == 0 {
        <text x={F64(mm) + 0.6 * pen} y={2.6 * pen}>"{n * @step}"</text>
        <text x={0.6 * pen} y={F64(mm) - 0.6 * pen}>"{n * @step}"</text>
      }
    }
  </g>
}

// The traced cells, colored as far as the stripes have been recorded.
view Swatch(draft: Draft, cells: Cells, pen: F64) {
  live whole = Shape {
    columns: cells.columns.map(runs => Column { dye: :cream, runs }),
    length: cells.length,
    edges: draft.edges,
    is_traced: not draft.tracing().is_rectangle(),
  }

  live dyes = column_dyes(draft.stripes())
  live colored = Shape {
    ..@whole,
    columns: List.filled_by(min(@dyes.size, cells.columns.size), x => Column {
      dye: @dyes[x],
      runs: cells.columns[x],
    }),
  }

  live outline = paths.outline_path(@whole)

  <path d={@outline} fill="#cfc8ba"/>
  for dye, path in paths.dye_paths(@colored) key dye { <path d={path} fill={dye.color}/> }
  <path d={@outline} fill="url(#weave)"/>
  <path class="traced" d={paths.finished_edge_path(@whole)} stroke-width={1.2 * pen}/>
}

// The warp's arrow, and the names of the sides that follow from it.
view Bearings(width: F64, length: F64, warp: Int, pen: F64) {
  (x, y, head) = (width / 2.0, length / 2.0, 2.0 * pen)
  arrow = "M{x} {0.8 * length}V{0.2 * length}m{-head} {head}l{head} {-head}l{head} {head}"

  <path class="arrow" d={arrow} stroke="#211e1b" stroke-width={1.2 * pen}/>
  <path class="arrow" d={arrow} stroke="white" stroke-width={0.55 * pen}/>

  gap = 6.5 * pen
  sides = [
    ("Top", x, -gap),
    ("Bottom", x, length + gap),
    ("Left", -gap, y),
    ("Right", width + gap, y),
  ]

  <g class="sides" font-size={2.6 * pen}>
    for i, (name, across, down) in sides key i {
      <text y={pen} transform="translate({across} {down}) rotate({-warp})">{name}</text>
    }
  </g>
}
