// The drawings of cloth that every picture shares. They're styled by attributes alone, so that a
// picture can be saved as a file of its own.
import ../drawing/frame { Frame }
import ../drawing/labels { Label, Leader, tag_height }
import ../drawing/paths
import ../drawing/showing { shown }
import ../rules/likeness { differing_threads }
import ../rules/piece { Piece }
import ../rules/shape { Shape }
import ../rules/survey { Join, Survey }

// The colors of lines and lettering, on the dark table and on paper.
pub table Ink | line: Literal | ground: Literal | guess: Literal {
  chalk       | "#fbf3e0"     | "#211e1b"       | "#ffc65c"
  pencil      | "#211e1b"     | "#ffffff"       | "#211e1b"
}

// The table or the diagram draws this, whichever is showing, and the smaller pictures borrow it.
pub view Texture() {
  <pattern id="weave" width="1" height="1" patternUnits="userSpaceOnUse">
    <path
      d="M0 0h1v1H0zM.25 0q-.48 .5 0 1q.48-.5 0-1zM.75-.5q-.48 .5 0 1q.48-.5 0-1zM.75 .5q-.48 .5 0 1q.48-.5 0-1z"
      fill="#000"
      opacity="0.16"
    />
  </pattern>
}

pub view Woven(shape: Shape, ink: Ink, pen: F64, is_guess: Bool = false) {
  live outline = paths.outline_path(shape)

  for dye, path in paths.dye_paths(shape) key dye {
    <path class="dye" d={path} fill={dye.color} shape-rendering="crispEdges"/>
  }
  <path d={@outline} fill="url(#weave)" stroke={ink.ground} stroke-width={0.35 * pen}/>
  if is_guess and ink == :pencil { <path class="hatched" d={@outline} fill="url(#hatch)"/> }
  <path
    class="outline"
    d={@outline}
    fill="none"
    stroke={if is_guess { ink.guess } else { ink.line }}
    stroke-width={if is_guess { 0.35 * pen } else { 0.14 * pen }}
    stroke-dasharray={if is_guess { "{1.3 * pen} {0.9 * pen}" } else { "none" }}
  />
  <path
    class="finished"
    d={paths.finished_edge_path(shape)}
    stroke={ink.line}
    stroke-width={0.8 * pen}
    stroke-linecap="square"
  />
}

pub view Laid(piece: Piece, among: [Piece], ink: Ink, pen: F64, is_guess: Bool = false, ...g) {
  live shape = shown(piece, among)

  <g transform="translate({piece.left()} {piece.top()})" ...>
    <Woven shape={@shape} ink={ink} pen={pen} is_guess={is_guess}/>
  </g>
}

// A firm join is stitched. A guessed one isn't, and is left with its piece's dashed outline.
pub view Stitches(joins: [Join], ink: Ink, pen: F64) {
  for join in joins if join.is_firm key (join.a.id, join.b.id) {
    path = paths.stitch_path(join.a, join.b, 2.2 * pen)
    <g class="stitches" stroke-linecap="round" pointer-events="none">
      <path d={path} stroke={ink.ground} stroke-width={0.65 * pen}/>
      <path d={path} stroke={ink.line} stroke-width={0.35 * pen}/>
    </g>
  }
}

// The threads where pieces differ are boxed, so that their own colors still show. On a large cloth
// a box is a hairline, and the arrowheads lead to it.
pub view Differences(survey: Survey, frame: Frame, ink: Ink) {
  weight = min(frame.pen, 1.0)

  <g pointer-events="none">
    for piece in survey.pieces {
      threads = differing_threads(piece, survey.pieces)
      if threads.is_empty() { continue }
      path = paths.thread_path(piece, threads)
      <g class="differing" transform="translate({piece.left()} {piece.top()})" fill="none">
        <path d={path} stroke={ink.ground} stroke-width={0.5 * weight}/>
        <path d={path} stroke={ink.line} stroke-width={0.22 * weight}/>
      </g>
    }
    for x in survey.differing_threads() {
      <path
        class="pointer"
        d={paths.pointer_path(x, frame.cloth, 1.8 * frame.pen)}
        fill={ink.line}
      />
    }
  </g>
}

// The lines go under all the tags, so that none crosses out a name.
pub view Names(labels: [Label], survey: Survey, ink: Ink) {
  <g pointer-events="none">
    for label in labels {
      if label.leader is some(leader) { <LeaderLine label={label} leader={leader} ink={ink}/> }
    }
    for label in labels {
      <NameTag label={label} is_guess={survey.is_guess(label.id)} ink={ink}/>
    }
  </g>
}

view LeaderLine(label: Label, leader: Leader, ink: Ink) {
  (x, y) = leader.spot
  path = "M{label.left()} {label.center.1}L{x} {y}"

  <g class="leader">
    <path d={path} stroke={ink.ground} stroke-width={2.0 * leader.width}/>
    <circle
      cx={x}
      cy={y}
      r={1.5 * leader.width}
      fill={ink.line}
      stroke={ink.ground}
      stroke-width={leader.width / 2.0}
    />
    <path d={path} stroke={ink.line} stroke-width={leader.width}/>
  </g>
}

view NameTag(label: Label, is_guess: Bool, ink: Ink) {
  <g class="tag" transform="translate({label.center.0} {label.center.1}) scale({label.scale})">
    <rect
      x={-label.width() / 2.0}
      y={-tag_height / 2.0}
      width={label.width()}
      height={tag_height}
      rx="0.7"
      fill={ink.ground}
      opacity="0.9"
    />
    // Browsers measure a very small font too coarsely, so this is a larger one, scaled down.
    <text
      transform="scale(0.1)"
      y="8"
      font-size="23"
      font-weight="600"
      text-anchor="middle"
      textLength={10.0 * label.text_width()}
      lengthAdjust="spacingAndGlyphs"
      fill={if is_guess { ink.guess } else { ink.line }}
    >
      {label.text}
    </text>
  </g>
}
