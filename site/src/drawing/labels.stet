// Where the names go. Each lies wholly on its own piece, or else beside the cloth with a line to
// the piece, so that none can cover another name or another piece.
import ../rules/piece { Piece }
import ../rules/shape { Run, Shape }
import ../rules/survey { Survey }
import ./frame { Frame }
import ./markers { Spot }
import ./paths { center_of }
import ./showing { shown }

// A tag's measures are in units of its `scale`.
pub const tag_height = 3.6
const padding = 1.8
const line_spacing = 4.2

// How far a tag may shrink to stay on its piece, as shares of the pen.
const shrinkings = [1.0, 0.85, 0.7, 0.6, 0.5, 0.45, 0.4]

// The line from a name that's beside the cloth, to a spot on its piece.
pub data Leader { spot: Spot, width: F64 }

pub data Label { key id: u32, text: Text, center: Spot, scale: F64, leader: Leader? = none }

// The lettering is drawn to just this width, whatever the font.
pub fn Label.text_width(self) -> F64 { @text.chars.list().sum(letter_width) }
pub fn Label.width(self) -> F64 { @text_width() + padding }
pub fn Label.left(self) -> F64 { @center.0 - @scale * @width() / 2.0 }
fn Label.right(self) -> F64 { @center.0 + @scale * @width() / 2.0 }

fn letter_width(letter: Char) -> F64 {
  match letter {
    ' ' | '-' | '.' | ',' | '/' | 'I' | 'i' | 'j' | 'l' => 0.8
    'M' | 'W' | 'm' | 'w' => 2.2
    'A'..='Z' => 1.6
    else => if letter < '\u{2E80}' { 1.4 } else { 2.3 }
  }
}

// A guess's name has a question mark, so that it's plain without color too.
pub fn labels_of(survey: Survey, frame: Frame) -> List<Label> {
  var labels = survey.pieces.map(piece => {
    text = survey.name_of(piece.id) + if survey.is_guess(piece.id) { " ?" } else { "" }
    label_for(piece, shown(piece, survey.pieces), text, frame.pen)
  })

  stack_beside_cloth(edit labels, frame)
  labels
}

// How far to the right a picture has to reach, to show the mat and every name.
pub fn reach(labels: [Label], frame: Frame) -> F64 {
  var right = F64(frame.mat.right)
  for label in labels { right = max(right, label.right()) }
  right
}

fn label_for(piece: Piece, shape: Shape, text: Str, pen: F64) -> Label {
  label = Label { id: piece.id, text, center: center_of(piece), scale: pen }
  for share in shrinkings {
    scale = share * pen
    (width, height) = (scale * label.width(), scale * tag_height)
    if 4.0 * width * height > F64(shape.area()) { continue }
    center = room_on(piece, shape, with_margin(width), with_margin(height)) else continue
    return Label { ..label, center, scale }
  }

  // The smaller the piece, the finer its line, so that this doesn't hide it either.
  for side in [6, 3, 1] {
    spot = room_on(piece, shape, side, side) else continue
    return Label { ..label, leader: Leader { spot, width: min(0.15 * pen, F64(side) / 10.0) } }
  }

  panic("some cell of a piece isn't fray")
}

// Half a cell on each side keeps a tag off the outline.
fn with_margin(size: F64) -> Int {
  (size + 1.0).ceil().to_int() else panic("a tag's size is finite")
}

// The center of a box of whole cells that are all in the `shape`, near the middle of its piece.
fn room_on(piece: Piece, shape: Shape, width: Int, height: Int) -> Spot? {
  middle = center_of(piece)
  across = F64(piece.left()) + F64(width) / 2.0
  down = F64(piece.top()) + F64(height) / 2.0
  lefts = List.filled_by(max(shape.width() - width + 1, 0), x => x)
  for x in lefts.sorted_by(it => (across + F64(it) - middle.0).abs()) {
    downs = rows_through(shape, x, x + width, height).map(run => {
      middle.1.clamp(down + F64(run.top), down + F64(run.bottom - height))
    })

    return (across + F64(x), downs.min_by(y => (y - middle.1).abs()) else continue)
  }

  none
}

// The runs of at least `height` rows that are cloth in every one of some columns.
fn rows_through(shape: Shape, first: Int, end: Int, height: Int) -> List<Run> {
  var rows: List<Run> = [Run { top: 0, bottom: shape.length }]
  for column in shape.columns[first..end] {
    rows = rows.flat_map(run => column.runs.filter_map(it => run.between(it.top, it.bottom)))
    rows.retain(run => run.bottom - run.top >= height)
  }

  rows
}

// Each name that has a line goes as nearly level with its piece as the others and the mat allow.
fn stack_beside_cloth(edit labels: List<Label>, frame: Frame) {
  places = List.filled_by(labels.size, i => i).filter(i => labels[i].leader is not none)
  if places.is_empty() { return }
  scale = min(frame.pen, F64(frame.mat.length()) / (line_spacing * F64(places.size)))
  step = line_spacing * scale
  var highest = F64(frame.mat.top) + step / 2.0
  for above, i in places.sorted_by(it => labels[it].center.1) {
    edit label = labels[i]
    lowest = F64(frame.mat.bottom) - step * (F64(places.size - above) - 0.5)
    x = F64(frame.cloth.right) + 3.0 * frame.pen + scale * label.width() / 2.0
    y = max(highest, min(label.center.1, lowest))
    (label.center, label.scale, highest) = ((x, y), scale, y + step)
  }
}
