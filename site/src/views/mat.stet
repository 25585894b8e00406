// What lies under the pieces: the rulers, the grid and the ghost of the whole cloth.
import ../drawing/frame { Frame, graduations }
import ../rules/piece { Piece }
import ../rules/weave { Field, Repeat, weave_of }
import ../words { cm }
import ./cloth { Ink }

pub view Rulers(frame: Frame, ink: Ink) {
  live step = frame.ruler_step()

  (mat, pen) = (frame.mat, frame.pen)

  <g stroke={ink.line} stroke-width={0.12 * pen}>
    <path d={frame.lines(@step / 2, F64(mat.width()), F64(mat.length()))} opacity="0.13"/>
    <path d={frame.lines(@step / 10, -0.8 * pen, -0.8 * pen)} opacity="0.5"/>
    <path d={frame.lines(@step / 2, -1.6 * pen, -1.6 * pen)} opacity="0.7"/>
    <rect
      class="mat"
      x={mat.left}
      y={mat.top}
      width={mat.width()}
      height={mat.length()}
      fill="none"
      opacity="0.35"
    />
  </g>
  <g fill={ink.line} opacity="0.75" font-size={2.1 * pen}>
    for x in frame.columns_every(@step) {
      <text class="across" x={x} y={F64(mat.top) - 2.4 * pen} text-anchor="middle">
        if x == frame.cloth.left { "0 cm" } else { {cm(x - frame.cloth.left)} }
      </text>
    }
    for y in frame.rows_every(@step) {
      <text class="down" x={F64(mat.left) - 2.2 * pen} y={F64(y) + 0.7 * pen} text-anchor="end">
        {cm(y - frame.cloth.top)}
      </text>
    }
  </g>
}

// The smallest cloth, with each known stripe running faintly down the whole of it.
pub view GhostCloth(frame: Frame, pieces: [Piece], ink: Ink) {
  live weave = weave_of(pieces)

  cloth = frame.cloth

  <g opacity="0.17" shape-rendering="crispEdges">
    for i, known in @weave.dyes key i {
      dye = known else continue
      <rect x={@weave.left + i} y={cloth.top} width="1" height={cloth.length()} fill={dye.color}/>
    }
  </g>
  <rect
    class="smallest-cloth"
    x={cloth.left}
    y={cloth.top}
    width={cloth.width()}
    height={cloth.length()}
    fill="none"
    stroke={ink.line}
    stroke-width={0.15 * frame.pen}
    opacity="0.6"
  />
}

// A strip along the foot of the mat that carries the repeat on as far as any border, with a mark at
// each round.
pub view RepeatStrip(frame: Frame, repeat: Repeat, ink: Ink) {
  live first = repeat.field.left else frame.mat.left
  live end = repeat.field.right else frame.mat.right
  live starts = graduations(@first, @end, repeat.field.left else repeat.origin, repeat.period())

  (mat, pen) = (frame.mat, frame.pen)
  top = F64(mat.bottom) + 1.2 * pen

  // With borders to name, the caption needs the whole width of a phone.
  is_long = repeat.field != Field {}

  <g class="strip" shape-rendering="crispEdges">
    for x in @first..@end {
      <rect x={x} y={top} width="1" height={1.4 * pen} fill={repeat.dye_at(x).color}/>
    }
  </g>
  <path
    d={@starts.map(x => "M{x} {top}v{2.4 * pen}").join("")}
    stroke={ink.line}
    stroke-width={0.2 * pen}
  />
  <text
    class="repeat"
    x={if is_long { (mat.left + mat.right) / 2 } else { repeat.origin }}
    text-anchor={if is_long { "middle" } else { "start" }}
    y={top + 4.6 * pen}
    font-size={2.1 * pen}
    fill={ink.line}
    opacity="0.75"
  >
    {words.repeat(repeat, frame.cloth)}
  </text>
}
