import test_tabs { BrowserTab, css, open_tab }

with test_tabs

fn reading(tab: BrowserTab, dial: Str) -> Text { tab.texts(css(".{dial} .reading")).join("") }

// The point is given as shares of the dial's width and height.
fn point_at_dial(tab: BrowserTab, dial: Str, across: F64, down: F64) {
  face = css(".{dial} .face")
  box = tab.bounding_box(face)
  tab.point_at(face, box.width * across, box.height * down)
}

test "the compass follows a drag beyond its rim, and stays put once it's let go" {
  tab = open_tab("/")
  point_at_dial(tab, "window", 0.9, 0.5)
  expect reading(tab, "window") == "Window faces 150° SSE"
  tab.pointer_down()
  point_at_dial(tab, "window", -2.0, 0.5)
  tab.pointer_up()
  point_at_dial(tab, "window", 0.5, 0.1)
  expect reading(tab, "window") == "Window faces 270° W"
}

test "three quarters of the way round the year is the start of October" {
  tab = open_tab("/")
  point_at_dial(tab, "date", 0.9, 0.5)
  tab.pointer_down()
  point_at_dial(tab, "date", -2.0, 0.5)
  expect reading(tab, "date") == "Date, in autumn 2 October"
}

test "a touch that's interrupted lets go of the dial" {
  tab = open_tab("/")
  tab.finger_down(css(".date .face"), 100.0, 60.0)
  tab.cancel_touch()
  before = reading(tab, "date")
  point_at_dial(tab, "date", 0.1, 0.5)
  expect before.ends_with("March") and reading(tab, "date") == before
}

test "the year and the compass go on round past their ends, and outlast a reload" {
  tab = open_tab("/")
  tab.type("Date", "364")
  tab.click("A day later")
  tab.type("Window direction", "0")
  tab.click("Turn left")
  tab.reload()
  expect reading(tab, "date") == "Date, in winter 1 January"
  expect reading(tab, "window") == "Window faces 359° N"
}
