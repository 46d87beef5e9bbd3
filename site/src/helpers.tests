// Steps and questions that the page tests share.
import test_tabs { BrowserTab, css, open_tab }
import ./rules/grid { Column, Row, cell_at }
import ./scene/camera { Camera }

pub fn open(address: Str = "/") -> BrowserTab {
  tab = open_tab(address)
  tab.resize(1280, 760)
  tab
}

pub fn hover(tab: BrowserTab, column: Column, row: Row) {
  point = Camera.wide.middle(cell_at(column, row))
  tab.point_at(css("#estuary"), point.x, point.y)
}

pub fn throw_at(tab: BrowserTab, column: Column, row: Row) {
  hover(tab, column, row)
  tab.pointer_down()
  tab.pointer_up()
}

pub fn height_at(tab: BrowserTab, column: Column, row: Row) -> Text {
  tab.texts(css("[data-space='{column},{row}']")).join("")
}

pub fn news(tab: BrowserTab) -> Text { tab.texts(css(".news span:not(.sr-only)")).join("") }
pub fn tide(tab: BrowserTab) -> Text { tab.texts(css(".gauge strong")).join("") }
