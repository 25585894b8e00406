// An outline for a fragment that has been measured but not traced, or for people who use no
// pointer.
import widgets/menus

import ../rules/tracing { Point, rectangle }

type Side = F64 where 0.5 <= it <= 190.0, "Give a length from 0.5 to 190 cm."

pub view RectangleButton(on.draw: List<Point>) {
  var width: Side? = none
  var length: Side? = none

  fn draw() {
    (some(across), some(down)) = (@width, @length) else return
    on.draw(rectangle(to_mm(across), to_mm(down), margin: 50))
    menus.close_popover()
  }

  <menus.Popover class="small ghost" popup_label="Measured rectangle">
    view label() { "Rectangle" }
    <form on.submit={draw()}>
      <label>"Width in cm" <input inputmode="decimal" required value={edit @width}/></label>
      <label>"Length in cm" <input inputmode="decimal" required value={edit @length}/></label>
      <button>"Draw it"</button>
    </form>
  </menus.Popover>
}

fn to_mm(side: Side) -> Int {
  (side * 10.0).round().to_int() else panic("a side is finite")
}
