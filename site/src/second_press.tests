import test_tabs { BrowserTab, css, role, wait }
import ./art/pen { Point }
import ./helpers/gestures { Hand, middle_of, press_at, scroll_page, scroll_to_foot }
import ./helpers/moves { ask_at, mark_at, open_sized, pin_miso }
import ./helpers/readings { album, dials_of, everything, pinned_in, text_of }

with test_tabs

fn double_press(tab: BrowserTab, hand: Hand, target: Str, apart: Duration) {
  place = middle_of(tab, target)
  press_at(tab, hand, place)
  wait(apart)
  press_at(tab, hand, place)
}

test "a double click that closes the list or the help leaves the dials, and a later one turns them" {
  set_time_limit(120s)
  apart = each(150ms, 450ms)
  tab = open_sized(1280, 800)
  pin_miso(tab)
  tab.type("Latitude", "39")
  marks = album(tab)
  for (opener, closer) in [
    ("0 found", role(:button, "Close")),
    ("0 found", css(".cards i")),
    ("How to play", role(:button, "Back to the cat")),
  ] {
    tab.click(opener)
    wait(1s)
    double_press(tab, :mouse, closer, apart)
    expect dials_of(tab) == "39°N | 28 March | 187° S" and pinned_in(tab) == "12:00"
    expect tab.count(role(:dialog)) == 0 and album(tab) == marks
  }

  tab.reload()
  expect dials_of(tab) == "39°N | 28 March | 187° S" and pinned_in(tab) == "12:00"
  expect album(tab) == marks

  tab.click("0 found")
  wait(1s)
  double_press(tab, :mouse, "Close", 1s)
  expect dials_of(tab) == "46°S | 25 February | 7° N"
}

test "a double click or tap on the chart's best fit leaves the dials at that fit" {
  set_time_limit(120s)
  (width, height, hand) = each((1280, 800, Hand.mouse), (390, 844, Hand.finger))
  tab = open_sized(width, height)
  for minute in [0, 180] { mark_at(tab, minute) }
  scroll_to_foot(tab)
  tab.click("Chart (+1 clue)")
  wait(1s)
  double_press(tab, hand, "Try the best fit", 150ms)
  expect dials_of(tab) == "39°N | 14 September | 187° S"
  expect text_of(tab, ".clues") == "Clues used 3"
}

fn expect_only_the_first_to_count(tab: BrowserTab, hand: Hand, place: Point) {
  wait(1s)
  before = everything(tab)
  press_at(tab, hand, place)
  after_one = everything(tab)
  expect after_one != before

  // A hand doesn't come down on quite the same pixel twice.
  wait(490ms)
  press_at(tab, hand, place + if hand == :finger { Point(9.0, 4.0) } else { Point(2.0, 1.0) })
  expect everything(tab) == after_one
}

test "whichever control is behind a press that closes a dialog, it only takes a later one" {
  set_time_limit(120s)
  hand = each(Hand.mouse, Hand.finger)
  tab = open_sized(1280, 800)
  pin_miso(tab)
  for (opener, target, across, down) in [
    ("0 found", css(".print canvas"), 0.35, 0.85),
    ("How to play", "Time of day", 0.2, 0.5),
    ("Chart (+1 clue)", "Pin 15:00", 0.5, 0.5),
    ("0 found", "A day later", 0.5, 0.5),
    ("How to play", css(".date .face"), 0.9, 0.5),
    ("Chart", "Window direction", 0.1, 0.5),
    ("0 found", css(".window .face"), 0.8, 0.5),
  ] {
    box = tab.bounding_box(target)
    place = Point(box.x + box.width * across, box.y + box.height * down)
    tab.click(opener)
    expect_only_the_first_to_count(tab, hand, place)
    expect tab.count(role(:dialog)) == 0

    untouched = everything(tab)
    wait(100ms)
    press_at(tab, hand, place)
    expect everything(tab) != untouched
  }
}

test "on a phone, each button that closes a dialog counts once, however far the page is scrolled" {
  set_time_limit(120s)
  scrolled = each(0.0, 150.0, 5000.0)
  tab = open_sized(390, 844)
  tab.set_reduced_motion(true)
  pin_miso(tab)
  scroll_page(tab, -5000.0)
  scroll_page(tab, scrolled)
  for (opener, closer) in [
    ("Chart (+1 clue)", "Close"), ("Chart", "Try the best fit"), ("Give up", "Cancel"),
    ("Give up", "Show me"),
  ] {
    tab.tap(opener)
    wait(1s)
    expect_only_the_first_to_count(tab, :finger, middle_of(tab, closer))
  }
}

// An unmarked snapshot's button takes the focus, which scrolls the page back up to it.
test "a tap that scrolls the page isn't followed by one on the slider that has come under it" {
  set_time_limit(120s)
  tab = open_sized(390, 844)
  for minute in [-60, 0, 60, 90, 120, 180] { ask_at(tab, minute) }
  scroll_page(tab, -5000.0)
  (clock, thumbnail) = (middle_of(tab, "Time of day"), middle_of(tab, "14:00 unmarked"))
  scroll_page(tab, thumbnail.y - clock.y)
  place = Point(thumbnail.x, clock.y)
  expect_only_the_first_to_count(tab, :finger, place)
  expect middle_of(tab, "Time of day") == clock and text_of(tab, ".clock b") == "14:00"
}
