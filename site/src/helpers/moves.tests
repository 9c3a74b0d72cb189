// The game's moves, as the page tests make them. The first cat, Miso, lives at 39°N on 14
// September, behind a window that faces 187°.
import test_tabs { BrowserTab, open_blank_tab }
import ./readings { dials_of, text_of }

// Miso's page, in a window of this size. One that's under 520 pixels wide is a phone's.
pub fn open_sized(width: Int, height: Int) -> BrowserTab {
  tab = open_blank_tab()
  if width < 520 { tab.add_touch_screen() }
  tab.resize(width, height)
  tab.visit("/")
  tab
}

pub fn ask_at(tab: BrowserTab, minute: Int) {
  tab.type("Time of day", "{minute}")
  tab.click("Ask for a snapshot")
}

pub fn mark_at(tab: BrowserTab, minute: Int) {
  ask_at(tab, minute)
  tab.click("Mark the cat")
}

pub fn set_dials(tab: BrowserTab, latitude: Int, day: Int, facing: Int) {
  tab.type("Latitude", "{latitude}")
  tab.type("Date", "{day}")
  tab.type("Window direction", "{facing}")
}

pub fn answer_with(tab: BrowserTab, latitude: Int, day: Int, facing: Int) {
  set_dials(tab, latitude, day, facing)
  tab.click("This is the place")
}

pub fn give_up(tab: BrowserTab) {
  tab.click("Give up")
  tab.click("Show me")
}

pub fn give_up_on(tab: BrowserTab, number: Int) {
  tab.visit("/?cat={number}")
  give_up(tab)
}

// This leaves the dials at 20°N on 3 February, facing 187°.
pub fn pin_miso(tab: BrowserTab) {
  for minute in [0, 180] { mark_at(tab, minute) }
  tab.click("Pin 12:00")
}

pub fn find_miso(tab: BrowserTab) {
  mark_at(tab, 0)
  mark_at(tab, 120)
  answer_with(tab, 39, 256, 187)
}

// Cat 7, Olive, lives at 9°N on 13 September. This marks her twice, and gives the chart's best fit,
// which is 7°N on 17 September, facing 99°.
pub fn miss_olive(tab: BrowserTab) {
  mark_at(tab, -120)
  mark_at(tab, -60)
  tab.click("Chart (+1 clue)")
  tab.click("Try the best fit")
  expect dials_of(tab) == "7°N | 17 September | 99° E"
  tab.click("This is the place")
  expect text_of(tab, ".advice").starts_with("Nobody home!")
  expect text_of(tab, ".clues") == "Clues used 4"
}
