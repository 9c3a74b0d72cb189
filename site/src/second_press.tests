import test_tabs { BrowserTab, css, role, wait }
import ./helpers {
  Hand, album, dials_of, mark_at, middle_of, open_sized, pin_miso, pinned_in, press_at,
  scroll_to_foot, text_of,
}

with test_tabs

fn double_press(tab: BrowserTab, hand: Hand, target: Str, apart: Duration) {
  place = middle_of(tab, target)
  press_at(tab, hand, place)
  wait(apart)
  press_at(tab, hand, place)
}

test "a double click that closes the list or the help leaves the dials, and a later one turns them" {
  set_time_limit(120s)
  apart = each(150ms, 450ms)
  tab = open_sized(1280, 800)
  pin_miso(tab)
  tab.type("Latitude", "39")
  marks = album(tab)
  for (opener, closer) in [
    ("0 found", role(:button, "Close")),
    ("0 found", css(".cards i")),
    ("How to play", role(:button, "Back to the cat")),
  ] {
    tab.click(opener)
    wait(1s)
    double_press(tab, :mouse, closer, apart)
    expect dials_of(tab) == "39°N | 28 March | 187° S" and pinned_in(tab) == "12:00"
    expect tab.count(role(:dialog)) == 0 and album(tab) == marks
  }

  tab.reload()
  expect dials_of(tab) == "39°N | 28 March | 187° S" and pinned_in(tab) == "12:00"
  expect album(tab) == marks

  tab.click("0 found")
  wait(1s)
  double_press(tab, :mouse, "Close", 1s)
  expect text_of(tab, ".latitude b") == "46°S"
}

test "a double click or tap on the chart's best fit leaves the dials at that fit" {
  set_time_limit(120s)
  (width, height, hand) = each((1280, 800, Hand.mouse), (390, 844, Hand.finger))
  tab = open_sized(width, height)
  for minute in [0, 180] { mark_at(tab, minute) }
  scroll_to_foot(tab)
  tab.click("Chart (+1 clue)")
  wait(1s)
  double_press(tab, hand, "Try the best fit", 150ms)
  expect dials_of(tab) == "39°N | 14 September | 187° S"
  expect text_of(tab, ".clues") == "Clues used 3"
}
