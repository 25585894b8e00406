import test_tabs { css, open_tab, wait }
import ./helpers { advice, card, offer, positions, sample_tags, schedule, sizes, status, tags }

with test_tabs

test "the table opens on the sample, with its guess marked and its firm joins stitched" {
  tab = open_tab("/")
  expect tags(tab) == sample_tags
  expect tab.count(css("#table .stitches")) == 2
  expect tab.attribute(css("[data-name=T-02] .outline"), "stroke-dasharray") == "none"
  expect tab.attribute(css("[data-name=T-04] .outline"), "stroke-dasharray") != "none"
  expect tab.texts(css("#table .repeat")) == ["The stripes repeat every 16 cm"]
  expect tab.attribute(css("#table .across", text: "30"), "x") == "60"
}

test "the tray says how each fragment stands" {
  tab = open_tab("/")
  expect tab.texts(css(".tray li")) == [
    "T-01 Reference", "T-02 Firm", "T-03 Firm", "T-04 Guess", "T-05 6 positions", "T-06 1 position",
    "T-07 2 positions", "T-08 3 positions", "T-09 3 positions", "T-10 No match",
  ]
}

test "the smallest cloth is given without the guess, and with it" {
  tab = open_tab("/")
  expect sizes(tab) == ["37.5 × 48 cm", "54.5 × 48 cm"]
  expect tab.texts(css(".sizes p"))
    == ["Two loom ends fix its length. It may have been wider. Placed so far: 4 of 10."]
  expect tab.attribute(css(".smallest-cloth"), "width") == "109"
}

test "the table, the diagram and the editor all fit a phone" {
  tab = open_tab("/")
  tab.resize(390, 800)
  expect not tab.overflows_horizontally(css("html, main"))
  tab.click("Mounting diagram")
  expect not tab.overflows_horizontally(css("html, main"))
  tab.click("Trace a fragment")
  expect not tab.overflows_horizontally(css("dialog"))
}

test "the page survives someone pressing things at random" {
  set_time_limit(120s)
  tab = open_tab("/")
  tab.run_random_steps(40)
  expect tab.count(css("h1")) == 1
}

test "the example in README.md runs as shown" {
  set_time_limit(120s)
  tab = open_tab("/")
  expect tags(tab) == sample_tags and sizes(tab) == ["37.5 × 48 cm", "54.5 × 48 cm"]

  tab.click(card("T-06"))
  expect positions(tab) == ["0 across, 26.5 down"]
    and tab.has_text(offer(1), "Edge fits T-02, T-03")
  tab.click(offer(1))
  expect status(tab, "T-06") == "Firm"

  tab.click(card("T-07"))
  expect positions(tab).size == 2 and positions(tab)[0] == "49 across, 0 down"
  tab.click(offer(1))
  expect status(tab, "T-07") == "Guess" and sizes(tab)[1] == "68.5 × 48 cm"
  expect advice(tab) == "Its stripes match equally well in 2 positions."

  tab.click("Search for the smallest cloth")
  wait(1s)
  expect tab.is_visible("The smallest cloth found is 68.5 × 48 cm, and holds 9 of 10 fragments.")

  expect schedule(tab).size == 9
    and tab.is_visible("Not placed, and not counted in the size: T-10.")
  expect tab.count(css("#plan .stitches")) == 4 and tab.count(css("#plan .hatched")) == 5
  tab.click("Save as SVG")
  expect tab.downloads().map(file => file.name) == ["Striped mantle (sample).svg"]
}
