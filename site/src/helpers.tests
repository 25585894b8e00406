// Steps and questions that the page tests share.
import json
import test_tabs { BrowserTab, css, open_blank_tab }

import ./rules/study { Study }

pub fn open_study(study: Study) -> BrowserTab {
  tab = open_blank_tab()
  tab.store(:local, "study", json.encode(study))
  tab.visit("/")
  tab
}

pub fn card(name: Str) -> Text { css("[data-fragment='{name}']") }

pub fn status(tab: BrowserTab, name: Str) -> Text {
  tab.texts(css("[data-fragment='{name}'] .badge")).join("")
}

pub fn sizes(tab: BrowserTab) -> List<Text> { tab.texts(css(".sizes dd")) }

pub fn positions(tab: BrowserTab) -> List<Text> { tab.texts(css(".offers strong")) }

pub fn advice(tab: BrowserTab) -> Text { tab.texts(css(".advice")).join("") }

pub fn tags(tab: BrowserTab) -> List<Text> { tab.texts(css("#table .tag")) }

pub const sample_tags: List<Text> = ["T-01", "T-02", "T-03", "T-04 ?"]

pub fn offer(number: Int) -> Text { css("[data-offer='{number}']") }

pub fn place(tab: BrowserTab, name: Str, number: Int) {
  tab.click(card(name))
  tab.click(offer(number))
}

// Where a piece is drawn, in cells.
pub fn drawn_at(tab: BrowserTab, name: Str) -> Text? {
  tab.attribute(css("[data-name='{name}']"), "transform")
}

// Opens the mounting diagram, and reads each line of its schedule, or just the `cell` of each.
pub fn schedule(tab: BrowserTab, cell: Str? = none) -> List<Text> {
  tab.click("Mounting diagram")
  tab.texts(css("tbody tr:has(.badge)" + (cell.map(it => " > {it}") else "")))
}

pub fn draw_rectangle(tab: BrowserTab, width: Str, length: Str) {
  tab.click("Rectangle")
  tab.type("Width in cm", width)
  tab.type("Length in cm", length)
  tab.click("Draw it")
}
