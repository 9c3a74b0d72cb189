import test_tabs { BrowserTab, css, wait }
import ../art/pen { Point }
import ../helpers/gestures { middle_of, scroll_page, swipe }
import ../helpers/moves { give_up, open_sized, pin_miso }
import ../helpers/readings { dials_of, everything, pinned_in, text_of }

with test_tabs

fn page_top(tab: BrowserTab) -> F64 { tab.bounding_box(css("html")).y }

// This scrolls the slider toward the middle of a phone, and gives the point that's a share of the
// way along it.
fn reach_for(tab: BrowserTab, slider: Str, share: F64) -> Point {
  scroll_page(tab, middle_of(tab, slider).y - 200.0)
  box = tab.bounding_box(slider)
  Point(box.width * share, box.height / 2.0)
}

test "a swipe from any slider only scrolls the page, and a tap then sets one" {
  set_time_limit(120s)
  tab = open_sized(390, 844)
  pin_miso(tab)
  tab.type("Latitude", "39")
  for slider in ["Latitude", "Date", "Window direction", "Time of day"] {
    from = reach_for(tab, slider, 0.25)
    top = page_top(tab)
    swipe(tab, slider, from, [Point(0.0, 120.0)])
    expect page_top(tab) > top + 60.0
    expect dials_of(tab) == "39°N | 28 March | 187° S" and pinned_in(tab) == "12:00"
    expect text_of(tab, ".clock b") == "15:00"
  }

  swipe(tab, "Window direction", reach_for(tab, "Window direction", 0.25), [])
  expect dials_of(tab) == "39°N | 28 March | 72° ENE" and pinned_in(tab) == ""
}

fn straight(degrees_from_up: F64) -> List<Point> { [Point(0.0, 0.0).toward(degrees_from_up, 60.0)] }

test "a finger that sets off along a slider sets it, and one that sets off any other way doesn't" {
  set_time_limit(120s)
  slider = each("Latitude", "Date", "Window direction", "Time of day", "Day of the year")
  tab = open_sized(390, 480)
  tab.set_reduced_motion(true)
  pin_miso(tab)
  if slider == "Day of the year" { give_up(tab) }

  // Some are close to a diagonal, and some bend.
  strokes: List<(List<Point>, Bool)> = [
    (straight(0.0), false),
    (straight(40.0), false),
    (straight(90.0), true),
    (straight(130.0), true),
    (straight(140.0), false),
    (straight(200.0), false),
    (straight(290.0), true),
    ([Point(12.0, 0.0), Point(0.0, 80.0)], false),
    ([Point(0.0, 30.0), Point(70.0, 30.0)], false),
    ([Point(30.0, 0.0), Point(30.0, 80.0)], true),
  ]
  for (stroke, is_along) in strokes {
    tab.type(slider, if slider == "Time of day" { "-400" } else { "34" })
    from = reach_for(tab, slider, 0.7)
    (top, before) = (page_top(tab), everything(tab))
    swipe(tab, slider, from, stroke)
    expect (everything(tab) != before) == is_along
    if is_along { expect page_top(tab) == top }
  }
}

test "a slider follows a finger along it, and a touch that's interrupted leaves it to the keys" {
  tab = open_sized(390, 844)
  from = reach_for(tab, "Time of day", 0.25)
  tab.finger_down("Time of day", from.x, from.y)
  tab.cancel_touch()
  expect tab.value("Time of day") == "0"
  tab.press_in("Time of day", "right")
  expect text_of(tab, ".clock b") == "12:01"

  // An arrow key is a Slider's step, but this one goes through the range input, as the touch did.
  tab.press_in("Time of day", "home")
  expect text_of(tab, ".clock b") == "04:00"

  tab.finger_down("Time of day", from.x, from.y)
  tab.finger_move("Time of day", from.x * 4.0, from.y)
  expect text_of(tab, ".clock b") == "20:00"
  tab.finger_move("Time of day", 0.0, from.y + 30.0)
  expect text_of(tab, ".clock b") == "04:00"
  tab.finger_up()
  expect text_of(tab, ".clock b") == "04:00"
}

test "a finger that rests on a slider sets it as it lifts" {
  tab = open_sized(390, 844)
  from = reach_for(tab, "Time of day", 0.99)
  tab.finger_down("Time of day", from.x, from.y)
  wait(2s)
  tab.finger_up()
  expect text_of(tab, ".clock b") == "20:00"
}
