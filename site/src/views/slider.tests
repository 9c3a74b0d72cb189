import test_tabs { BrowserTab, css }
import ../art/pen { Point }
import ../helpers {
  dials_of, middle_of, open_sized, pin_miso, pinned_in, scroll_page, swipe, text_of,
}

with test_tabs

fn page_top(tab: BrowserTab) -> F64 { tab.bounding_box(css("html")).y }

// This scrolls the slider toward the middle of a phone, and gives the point that's a share of the
// way along it.
fn reach_for(tab: BrowserTab, slider: Str, share: F64) -> Point {
  scroll_page(tab, middle_of(tab, slider).y - 250.0)
  box = tab.bounding_box(slider)
  Point(box.width * share, box.height / 2.0)
}

test "a swipe from any slider only scrolls the page, and a tap then sets one" {
  set_time_limit(120s)
  tab = open_sized(390, 844)
  pin_miso(tab)
  tab.type("Latitude", "39")
  for slider in ["Latitude", "Date", "Window direction", "Time of day"] {
    from = reach_for(tab, slider, 0.25)
    top = page_top(tab)
    swipe(tab, slider, from, [Point(0.0, 120.0)])
    expect page_top(tab) > top + 60.0
    expect dials_of(tab) == "39°N | 28 March | 187° S" and pinned_in(tab) == "12:00"
    expect text_of(tab, ".clock b") == "15:00"
  }

  swipe(tab, "Window direction", reach_for(tab, "Window direction", 0.25), [])
  expect dials_of(tab) == "39°N | 28 March | 72° ENE" and pinned_in(tab) == ""
}
