import codec
import random
import test_tabs { BrowserTab, css, open_tab, wait }

with test_tabs

fn open_sheet() -> BrowserTab {
  tab = open_tab("/")
  tab.click("Trace a fragment")
  tab
}

fn stroke(tab: BrowserTab, points: [(Int, Int)]) {
  for i, (x, y) in points {
    tab.point_at(css("#sheet"), F64(x), F64(y))
    if i == 0 { tab.pointer_down() }
  }

  tab.pointer_up()
}

fn outline(tab: BrowserTab) -> Text? { tab.attribute(css("#sheet polygon"), "points") }

test "corners are added, moved, put into a side and taken back" {
  tab = open_sheet()
  for corner in [(50, 50), (150, 50), (150, 90)] { stroke(tab, [corner]) }
  stroke(tab, [(150, 90), (160, 120)])
  stroke(tab, [(100, 50), (100, 30)])
  expect outline(tab) == "50,50 100,30 150,50 160,120"
  tab.click("Clear")
  tab.click("Take back")
  tab.click("Take back")
  expect outline(tab) == "50,50 150,50 160,120"
}

test "the stripes are measured across the warp that was drawn" {
  tab = open_sheet()
  stroke(tab, [(50, 50), (150, 50), (150, 90), (50, 90)])
  expect tab.texts(css(".total")) == ["0 of 10 cm"]
  tab.click("2 · Thread direction")
  stroke(tab, [(60, 200), (200, 200)])
  expect tab.value("Warp angle") == "90" and tab.texts(css(".total")) == ["0 of 4 cm"]
  tab.click("Add Red")
  tab.click("Stretch the last")
  tab.click("Save fragment")
  expect tab.texts(css(".facts")) == ["4 × 10 cm · no finished edge"]
}

test "a stroke that's interrupted leaves nothing behind, and a second finger doesn't draw" {
  tab = open_sheet()
  tab.finger_down(css("#sheet"), 50.0, 50.0)
  tab.finger_down(css("#sheet"), 200.0, 200.0, finger: 2)
  tab.finger_move(css("#sheet"), 250.0, 200.0, finger: 2)
  expect outline(tab) == "50,50"
  tab.cancel_touch()
  stroke(tab, [(80, 80)])
  expect outline(tab) == "80,80"
}

test "a photo lies under the sheet, at the sheet's width" {
  tab = open_sheet()
  picture = `<svg xmlns="http://www.w3.org/2000/svg" width="8" height="6"/>`
  tab.add_file("scrap.svg", "image/svg+xml", picture)
  tab.type(css("dialog input[type=file]"), "scrap.svg")
  (photo, sheet) = (tab.bounding_box(css(".paper img")), tab.bounding_box(css("#sheet")))
  expect (photo.x, photo.y, photo.width) == (sheet.x, sheet.y, sheet.width)
}

// Blank pictures of 15 × 20 and 20 × 15 pixels, with a black corner at the bottom right.
const tall_png = "iVBORw0KGgoAAAANSUhEUgAAAA8AAAAUCAAAAAB3rDjOAAAAFElEQVR42mP4jwoYRvl4+AwM6HwAqswm6DSWh6UAAAAASUVORK5CYII="
const wide_png = "iVBORw0KGgoAAAANSUhEUgAAABQAAAAPCAAAAADB87CJAAAAFElEQVR42mP4jwUwjAqiCDFgFQQAtZIm6KOO8rkAAAAASUVORK5CYII="

test "all of a photo is on the sheet, whichever way up it was taken" {
  tab = open_sheet()
  picture = codec.from_base64(each(tall_png, wide_png)) else panic("it's base 64")
  tab.add_file("scrap.png", "image/png", picture)
  tab.type(css("dialog input[type=file]"), "scrap.png")
  wait(1s)
  (photo, sheet) = (tab.bounding_box(css(".paper img")), tab.bounding_box(css("#sheet")))
  expect (photo.x, photo.y, photo.width) == (sheet.x, sheet.y, sheet.width)
  expect sheet.height / 2.0 < photo.height <= sheet.height
  expect tab.is_visible("The photo’s longer side is taken to be 30 cm.")
}

fn press_keys(tab: BrowserTab, keys: Str) {
  for key in keys.split(' ') { tab.press(key) }
}

test "corners are added, moved, put into a side and taken back with the keyboard alone" {
  tab = open_sheet()
  tab.focus(css("#sheet"))
  press_keys(tab, "enter shift+right shift+right enter shift+down down enter")
  expect outline(tab) == "50,50 150,50 150,105"
  press_keys(tab, "enter left left enter")
  expect outline(tab) == "50,50 150,50 140,105"
  press_keys(tab, "shift+left shift+up up space up up space")
  expect outline(tab) == "50,50 90,40 150,50 140,105"
  tab.press_in("Take back", "enter")
  expect outline(tab) == "50,50 150,50 140,105"
}

type Arrow = left | right | up | down

test "the keys reach every part of the sheet, and stop at its edges" {
  set_time_limit(120s)
  tab = open_sheet()
  tab.type("Sheet width in cm", "10")
  tab.focus(css("#sheet"))

  // The first corner is added and picked up, so that it follows the walk.
  press_keys(tab, "enter enter")
  var dice = random.new(1), x = 50, y = 50
  for _ in 0..200 {
    (arrow, is_far) = (Arrow.all[dice.below(4)], dice.below(2) == 0)
    tab.press(if is_far { "shift+{arrow.name}" } else { arrow.name })
    step = if is_far { 50 } else { 5 }
    match arrow {
      :left => x = max(x - step, 0)
      :right => x = min(x + step, 100)
      :up => y = max(y - step, 0)
      :down => y = min(y + step, 100)
    }

    expect outline(tab) == "{x},{y}"
  }
}
