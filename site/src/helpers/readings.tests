// What the page says, as the page tests read it.
import test_tabs { BrowserTab, css }

pub fn text_of(tab: BrowserTab, selector: Str) -> Text { tab.texts(css(selector)).join(" | ") }

pub fn album(tab: BrowserTab) -> List<Text> { tab.texts(css(".album .thumbnail")) }
pub fn pinned_in(tab: BrowserTab) -> Text { text_of(tab, ".album .pinned b") }
pub fn dials_of(tab: BrowserTab) -> Text { text_of(tab, ".dial .reading b") }

// Where a slider's thumb is, for a test that has to reckon with it.
pub fn slider_value(tab: BrowserTab, label: Str) -> Int {
  tab.value(label).to_int() else panic("the slider has no number")
}

// All that the page shows, and all that it has saved.
pub fn everything(tab: BrowserTab) -> (Text, Text?, Text?) {
  (tab.screen(), tab.stored(:local, "cases"), tab.stored(:local, "dials"))
}
