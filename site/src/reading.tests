// What a test reads from the page's cards, and from the browser's storage.
import json
import test_tabs { BrowserTab, css }
import ./pictures { Address, Kind }
import ./saves { Save }

// ## The tally

pub data Tally {
  houses: Text,
  delivered: Int,
  came_back: Int,
  in_vain: Text,
  spare_boards: Int,
  next_board: Text,
}

// Each figure is found by its label.
pub fn tally(tab: BrowserTab) -> Tally {
  rows = tab.texts(css(".tally dl div"))
  Tally {
    houses: figure_in(rows, "Houses on lanes"),
    delivered: count_in(rows, "Delivered"),
    came_back: count_in(rows, "Came back"),
    in_vain: figure_in(rows, "Steps in vain"),
    spare_boards: count_in(rows, "Spare boards"),
    next_board: figure_in(rows, "Next board in"),
  }
}

fn figure_in(rows: [Text], label: Str) -> Text {
  for row in rows {
    if row.strip_prefix("{label} ") is some(figure) { return figure }
  }

  panic("the tally doesn't show that figure")
}

fn count_in(rows: [Text], label: Str) -> Int {
  figure = figure_in(rows, label)
  count = figure.replace(",", "").to_int() else panic("it's a number")
  expect figure == count.with_commas()
  count
}

// That's 50, if the tally says "50 of 351".
pub fn Tally.houses_reached(self) -> Int { @houses.cut(' ').0.to_int() else panic("it's a number") }

// The steps in vain are only those of a tab's own latest letters, so they aren't saved or shared.
pub fn Tally.lasting(self) -> Tally { Tally { ..self, in_vain: "" } }

pub fn average(tab: BrowserTab) -> Text { tab.texts(css(".average")).join(" ") }

// The average and what the latest edit did to it, if anything is said of that: "17.6 lowered".
pub fn average_and_trend(tab: BrowserTab) -> Text {
  ([average(tab)] + tab.texts(css(".trend"))).join(" ")
}

// The stars and the best figure, as the tally has them.
pub fn standing(tab: BrowserTab) -> (Int, Text) {
  (tab.count(css(".stars .earned")), tab.texts(css(".best strong")).join(""))
}

// The stars that a toast is celebrating.
pub fn cheers(tab: BrowserTab) -> List<Text> {
  ["first", "second", "third"]
    .filter(star => tab.is_visible("The office celebrates your {star} star!"))
    .map(star => Text(star))
}

// ## The card

pub fn heading(tab: BrowserTab) -> Text { tab.texts(css(".chosen h2")).join(" ") }

pub fn news(tab: BrowserTab) -> Text { tab.texts(css(".chosen .news")).join("") }

pub fn pictures_shown(tab: BrowserTab) -> List<Text> { tab.texts(css(".chosen figcaption")) }

pub fn shows(tab: BrowserTab, address: Address) -> Bool {
  pictures_shown(tab) == Kind.all.map(kind => Text(address.picture(kind).label))
}

pub fn notice_rows(tab: BrowserTab) -> List<Text> { tab.texts(css(".notices small")) }

// ## What's kept

pub fn is_kept(tab: BrowserTab) -> Bool { tab.stored(:local, "village") is not none }

pub fn kept(tab: BrowserTab) -> Save {
  json.try_decode<Save>(tab.stored(:local, "village") else "") else panic("the village is kept")
}

// This leaves the tab paused. The average follows every lane and board.
pub fn expect_to_outlast_reload(tab: BrowserTab) {
  before = (tally(tab).lasting(), average(tab), kept(tab).plan)
  tab.reload()
  tab.click("Pause")
  expect (tally(tab).lasting(), average(tab), kept(tab).plan) == before
}
