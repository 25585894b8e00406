// The drawings of cloth that every picture shares. They're styled by attributes alone, so that a
// picture can be saved as a file of its own.
import ../drawing/frame { Frame }
import ../drawing/paths
import ../drawing/showing { shown }
import ../rules/likeness { differing_threads }
import ../rules/piece { Piece }
import ../rules/shape { Shape }
import ../rules/survey { Join, Survey }

// The colors of lines and lettering, on the dark table and on paper.
pub table Ink | line: Literal | ground: Literal | guess: Literal {
  chalk       | "#fbf3e0"     | "#211e1b"       | "#ffc65c"
  pencil      | "#211e1b"     | "#ffffff"       | "#211e1b"
}

// The table or the diagram draws this, whichever is showing, and the smaller pictures borrow it.
pub view Texture() {
  <pattern id="weave" width="1" height="1" patternUnits="userSpaceOnUse">
    <path
      d="M0 0h1v1H0zM.25 0q-.48 .5 0 1q.48-.5 0-1zM.75-.5q-.48 .5 0 1q.48-.5 0-1zM.75 .5q-.48 .5 0 1q.48-.5 0-1z"
      fill="#000"
      opacity="0.16"
    />
  </pattern>
}

pub view Woven(shape: Shape, ink: Ink, pen: F64, is_guess: Bool = false) {
  live outline = paths.outline_path(shape)

  for dye, path in paths.dye_paths(shape) key dye {
    <path class="dye" d={path} fill={dye.color} shape-rendering="crispEdges"/>
  }
  <path d={@outline} fill="url(#weave)" stroke={ink.ground} stroke-width={0.35 * pen}/>
  if is_guess and ink == :pencil { <path class="hatched" d={@outline} fill="url(#hatch)"/> }
  <path
    class="outline"
    d={@outline}
    fill="none"
    stroke={if is_guess { ink.guess } else { ink.line }}
    stroke-width={if is_guess { 0.35 * pen } else { 0.14 * pen }}
    stroke-dasharray={if is_guess { "{1.3 * pen} {0.9 * pen}" } else { "none" }}
  />
  <path
    class="finished"
    d={paths.finished_edge_path(shape)}
    stroke={ink.line}
    stroke-width={0.8 * pen}
    stroke-linecap="square"
  />
}

pub view Laid(piece: Piece, among: [Piece], ink: Ink, pen: F64, is_guess: Bool = false, ...g) {
  live shape = shown(piece, among)

  <g transform="translate({piece.left()} {piece.top()})" ...>
    <Woven shape={@shape} ink={ink} pen={pen} is_guess={is_guess}/>
  </g>
}

// A firm join is stitched. A guessed one isn't, and is left with its piece's dashed outline.
pub view Stitches(joins: [Join], ink: Ink, pen: F64) {
  for join in joins if join.is_firm key (join.a.id, join.b.id) {
    path = paths.stitch_path(join.a, join.b, 2.2 * pen)
    <g class="stitches" stroke-linecap="round" pointer-events="none">
      <path d={path} stroke={ink.ground} stroke-width={0.65 * pen}/>
      <path d={path} stroke={ink.line} stroke-width={0.35 * pen}/>
    </g>
  }
}

// The threads where pieces differ are boxed, so that their own colors still show. On a large cloth
// a box is a hairline, and the arrowheads lead to it.
pub view Differences(survey: Survey, frame: Frame, ink: Ink) {
  weight = min(frame.pen, 1.0)

  <g pointer-events="none">
    for piece in survey.pieces {
      threads = differing_threads(piece, survey.pieces)
      if threads.is_empty() { continue }
      path = paths.thread_path(piece, threads)
      <g class="differing" transform="translate({piece.left()} {piece.top()})" fill="none">
        <path d={path} stroke={ink.ground} stroke-width={0.5 * weight}/>
        <path d={path} stroke={ink.line} stroke-width={0.22 * weight}/>
      </g>
    }
    for x in survey.differing_threads() {
      <path
        class="pointer"
        d={paths.pointer_path(x, frame.cloth, 1.8 * frame.pen)}
        fill={ink.line}
      />
    }
  </g>
}

// A guess's name has a question mark, so that it's plain without color too.
pub view NameTag(piece: Piece, name: Str, is_guess: Bool, ink: Ink, pen: F64) {
  live text = if is_guess { "{name} ?" } else { "{name}" }
  live width = 1.3 * F64(@text.char_count()) + 1.8
  live center = paths.center_of(piece)

  <g class="tag" transform="translate({@center.0} {@center.1}) scale({pen})" pointer-events="none">
    <rect
      x={-@width / 2.0}
      y="-1.8"
      width={@width}
      height="3.6"
      rx="0.7"
      fill={ink.ground}
      opacity="0.9"
    />
    <text
      y="0.8"
      font-size="2.3"
      font-weight="600"
      text-anchor="middle"
      fill={if is_guess { ink.guess } else { ink.line }}
    >
      {@text}
    </text>
  </g>
}
