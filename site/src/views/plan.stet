// The drawing of the mounting diagram. It has its own title and key, and is sized in millimeters,
// so that it can be saved and plotted at full size.
import ../drawing/frame { Frame }
import ../drawing/labels { labels_of, reach }
import ../rules/stripes { cell_mm }
import ../rules/survey { Survey }
import ../words
import ./cloth { Differences, Laid, Names, Stitches, Texture }
import ./mat { GhostCloth, Rulers }

pub view Plan(title: Str, survey: Survey) {
  live frame = Frame(survey.pieces, [])
  live names = labels_of(survey, @frame)
  live right = reach(@names, @frame)

  (mat, pen) = (@frame.mat, @frame.pen)
  (left, top) = (F64(mat.left) - 9.0 * pen, F64(mat.top) - 15.0 * pen)
  (width, height) = (
    (max(@right - F64(mat.left), 110.0 * pen) + 18.0 * pen).ceil(),
    (F64(mat.length()) + 34.0 * pen).ceil(),
  )

  <svg
    id="plan"
    viewBox="{left} {top} {width} {height}"
    width="{width * F64(cell_mm)}mm"
    height="{height * F64(cell_mm)}mm"
    font-family="sans-serif"
    role="img"
    aria-label="Mounting diagram of {title}"
  >
    <defs><Texture/><Hatching pen={pen}/></defs>
    <rect x={left} y={top} width={width} height={height} fill="white"/>
    <text x={mat.left} y={top + 7.0 * pen} font-size={3.8 * pen} font-family="Georgia, serif">
      {title}
    </text>
    <Rulers frame={@frame} ink={:pencil}/>
    <GhostCloth frame={@frame} pieces={survey.pieces} ink={:pencil}/>
    <Pieces survey={survey} frame={@frame}/>
    <Names labels={@names} survey={survey} ink={:pencil}/>
    <Dimensions frame={@frame} right={@right}/>
    <g transform="translate({mat.left} {F64(mat.bottom) + 11.0 * pen}) scale({pen})">
      <Key survey={survey}/>
    </g>
  </svg>
}

// Guesses are paled and hatched, which survives a photocopier.
view Hatching(pen: F64) {
  <pattern
    id="hatch"
    width="1.4"
    height="1.4"
    patternUnits="userSpaceOnUse"
    patternTransform="rotate(45) scale({pen})"
  >
    <rect width="1.4" height="1.4" fill="white" opacity="0.3"/>
    <rect width="0.4" height="1.4" fill="white" opacity="0.7"/>
  </pattern>
}

// The drawing is plotted at full size, where lines that grew with the cloth would hide its edges.
view Pieces(survey: Survey, frame: Frame) {
  for piece in survey.pieces {
    is_guess = survey.is_guess(piece.id)
    <Laid
      piece={piece}
      among={survey.pieces}
      ink={:pencil}
      pen={min(frame.pen, 2.0)}
      is_guess={is_guess}
    />
  }
  <Differences survey={survey} frame={frame} ink={:pencil}/>
  <Stitches joins={survey.joins()} ink={:pencil} pen={min(frame.pen, 1.0)}/>
}

view Dimensions(frame: Frame, right: F64) {
  (cloth, pen) = (frame.cloth, frame.pen)
  (x, y) = (right + 3.0 * pen, F64(frame.mat.bottom) + 3.0 * pen)

  <g transform="translate({cloth.left} {y})"><Dimension cells={cloth.width()} pen={pen}/></g>
  <g transform="translate({x} {cloth.bottom}) rotate(-90)">
    <Dimension cells={cloth.length()} pen={pen}/>
  </g>
}

view Dimension(cells: Int, pen: F64) {
  <path
    d="M0 {-pen}V{pen}M0 0H{cells}M{cells} {-pen}V{pen}"
    stroke="black"
    stroke-width={0.18 * pen}
  />
  <text
    class="dimension"
    x={F64(cells) / 2.0}
    y={3.2 * pen}
    font-size={2.6 * pen}
    font-weight="600"
    text-anchor="middle"
  >
    "{words.cm(cells)} cm"
  </text>
}

view Key(survey: Survey) {
  <g stroke="black">
    <path d="M0-1v2M2-1v2M4-1v2" stroke-width="0.35"/>
    <path d="M19 0h4" stroke-width="0.8"/>
    <path d="M43 0h4" stroke-width="0.35" stroke-dasharray="1.3 0.9"/>
  </g>
  <g font-size="2.1">
    <text x="5.5" y="0.7">"Firm join"</text>
    <text x="24.5" y="0.7">"Finished edge"</text>
    <text x="48" y="0.7">"Guess, hatched and marked “?”. Faint stripes are lost cloth."</text>
    if survey.firm_extent() is some(firm) {
      <text class="firm-size" y="5">
        "From firm joins alone, the cloth was at least {words.size(firm)}."
      </text>
    }
    if not survey.differing_threads().is_empty() {
      <path d="M72 5.2h1l.9-1.8h-2.8z"/>
      <text class="differ" x="75" y="5">"Pieces differ in the boxed threads."</text>
    }
  </g>
}
