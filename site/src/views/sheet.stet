// The sheet on which a fragment's outline and warp are traced.
import uploads
import extra/undo

import ../draft { Draft }
import ../pen { Stroke }
import ../rules/stripes { cell_mm }
import ../rules/tracing { Degrees, Point }
import ./rectangle { RectangleButton }
import ./sheet_drawing { SheetDrawing }

type Tool = outline | warp
type SheetCm = Int where 5 <= it <= 200, "Give a width from 5 to 200 cm."

// One pointer at work, with what to put back if it's interrupted. It has no stroke if it's aiming
// the warp.
data Gesture { pointer: Int, start: Point, stroke: Stroke?, outline: List<Point>, warp: Degrees? }

// The keys count as a pointer, with an id that no real one has.
const keyboard = -1

// It's less than one step of the keys, and enough to reach any corner from the nearest step.
const nib_reach = 4.0

fn sheet_for(outline: [Point]) -> SheetCm {
  farthest = outline.map(point => Int(max(point.x, point.y))).max() else return 30
  min((farthest + 30).ceil_div(50) * 5, 200)
}

pub view Sheet(edit draft: Draft) {
  var tool = Tool.outline
  var width_cm: SheetCm = sheet_for(@draft.outline)
  var photo: File? = none
  var gesture: Gesture? = none
  var history = undo.History<List<Point>>.new()
  live reach = F64(@width_cm) * 0.18

  // Where the keyboard's pen is.
  var nib = Point { x: 50, y: 50 }

  fn on_sheet(x: F64, y: F64) -> Point {
    mm = @width_cm * 10
    Point { x: x.round().to_int_clamped(0, mm), y: y.round().to_int_clamped(0, mm) }
  }

  fn point_under(pointer: PointerEvent) -> Point {
    scale = F64(@width_cm * 10) / pointer.width
    on_sheet(pointer.x * scale, pointer.y * scale)
  }

  fn press(pointer: PointerEvent) {
    release(keyboard)
    if pointer.button != 0 or @gesture is not none { return }
    begin(pointer.id, point_under(pointer), @tool, @reach)
  }

  fn begin(pointer: Int, start: Point, used: Tool, within: F64) {
    outline = copy @draft.outline
    stroke: Stroke? = if used == :outline {
      pen.press(edit @draft.outline, start, within)
    } else {
      none
    }

    @gesture = Gesture { pointer, start, stroke, outline, warp: @draft.warp }
  }

  fn move(pointer: Int, point: Point) {
    going = @gesture else return
    if going.pointer != pointer { return }
    if going.stroke is some(stroke) {
      pen.move(edit @draft.outline, stroke, point, @reach)
    } else if pen.apart(going.start, point) > @reach {
      @draft.warp = pen.bearing(going.start, point)
    }
  }

  fn release(pointer: Int) {
    ended = @gesture else return
    if ended.pointer != pointer { return }
    if ended.outline != @draft.outline { @history.record(ended.outline) }
    @gesture = none
  }

  fn press_key(key: KeyEvent) {
    if key.ctrl or key.alt or key.meta { return }
    step = F64(if key.shift { 10 * cell_mm } else { cell_mm })
    match key.key {
      "ArrowLeft" => move_nib(-step, 0.0)
      "ArrowRight" => move_nib(step, 0.0)
      "ArrowUp" => move_nib(0.0, -step)
      "ArrowDown" => move_nib(0.0, step)
      "Enter" | " " => press_nib()
      else => return
    }

    key.prevent_default()
  }

  fn move_nib(across: F64, down: F64) {
    @nib = on_sheet(F64(@nib.x) + across, F64(@nib.y) + down)
    move(keyboard, @nib)
  }

  // A corner that's taken hold of follows the nib until the next press.
  fn press_nib() {
    if @gesture is not none { return release(keyboard) }
    begin(keyboard, @nib, :outline, nib_reach)
    if @gesture?.stroke == :drawing { release(keyboard) }
  }

  fn abandon() {
    ended = @gesture.take() else return
    (@draft.outline, @draft.warp) = (ended.outline, ended.warp)
  }

  fn replace_outline(outline: List<Point>) {
    abandon()
    @history.change(edit @draft.outline, it => it = copy outline)
    if @photo is none and not outline.is_empty() { @width_cm = max(@width_cm, sheet_for(outline)) }
  }

  fn take_back() {
    abandon()
    @history.undo(edit @draft.outline)
  }

  <section class="sheet">
    <div class="row">
      <div class="segmented" role="group" aria-label="Tool">
        <button type="button" aria-pressed={@tool == :outline} on.click={@tool = :outline}>
          "1 · Outline"
        </button>
        <button type="button" aria-pressed={@tool == :warp} on.click={@tool = :warp}>
          "2 · Thread direction"
        </button>
      </div>
      <button
        type="button"
        class="small ghost end"
        disabled={not @history.can_undo()}
        on.click={take_back()}
      >
        "Take back"
      </button>
      <button
        type="button"
        class="small ghost"
        disabled={@draft.outline.is_empty()}
        on.click={replace_outline([])}
      >
        "Clear"
      </button>
      <RectangleButton on.draw={replace_outline(value)}/>
    </div>
    <p class="hint">{hint(@tool)}</p>
    <div class="paper">
      if @photo is some(file) { <img file={file} alt="The photograph being traced"/> }
      <svg
        id="sheet"
        viewBox="0 0 {@width_cm * 10} {@width_cm * 10}"
        role="application"
        tabindex="0"
        aria-describedby="sheet-keys"
        aria-label="Tracing sheet"
        on.pointerdown={press(event)}
        on.pointermove={move(event.id, point_under(event))}
        on.pointerup={release(event.id)}
        on.pointercancel={abandon()}
        on.keydown={press_key(event)}
        on.blur={release(keyboard)}
      >
        <SheetDrawing draft={@draft} width_cm={@width_cm} is_over_photo={@photo is not none}/>
        <circle class="nib" cx={@nib.x} cy={@nib.y} r={@reach} stroke-width={@reach / 4.0}/>
      </svg>
      <p id="sheet-keys">
        "Arrows move the pen 5 mm, or 5 cm with Shift. Enter adds a corner, or picks one up and puts it down."
      </p>
    </div>
    <div class="row settings">
      <label>
        "Sheet width in cm" <input type="number" min="5" max="200" value={edit @width_cm}/>
      </label>
      <label>
        "Warp angle" <input type="number" min="-180" max="180" value={edit @draft.warp}/>
      </label>
      <uploads.FileButton
        class="small end"
        accept="image/*"
        multiple={false}
        data-tip="Its longer side fills the sheet, so set the width to that first. It isn’t saved."
        on.files={@photo = value.first()}
      >
        "Trace over a photo"
      </uploads.FileButton>
    </div>
    if @photo is not none {
      <p class="hint">"The photo’s longer side is taken to be {@width_cm} cm."</p>
    }
  </section>
}

table hint(tool: Tool) -> Str {
  :outline => "Click corner by corner, or draw round the fragment. Drag a corner to move it."
  :warp    => "Drag along a warp thread, which runs the same way as the stripes."
}
