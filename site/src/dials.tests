import test_tabs { css, open_blank_tab, open_tab, role }
import ./helpers {
  album, ask_at, click_floor, dials_of, mark_at, pin_miso, pinned_in, set_dials, text_of,
}

with test_tabs

test "pinning a mark is free, and sliding to the cat's latitude then wins three paws" {
  tab = open_tab("/")
  pin_miso(tab)
  expect dials_of(tab) == "20°N | 3 February | 187° S" and pinned_in(tab) == "12:00"
  expect album(tab) == ["12:00 0 cm off", "15:00 22 cm off"]
  expect text_of(tab, ".clues") == "Clues used 2"

  tab.type("Latitude", "39")
  expect dials_of(tab) == "39°N | 28 March | 187° S"
  expect album(tab) == ["12:00 0 cm off", "15:00 0 cm off"]
  tab.click("This is the place")
  expect tab.is_visible(role(:img, "3 of 3 paws"))
  expect dials_of(tab) == "39°N | 28 March | 187° S"
  tab.type("Latitude", "0")
  expect dials_of(tab) == "0° | 28 March | 187° S"
}

test "the keyboard pins and unpins a mark, and unpinning moves no dial" {
  tab = open_tab("/")
  mark_at(tab, 0)
  tab.press_in("Pin 12:00", "enter")
  expect pinned_in(tab) == "12:00" and tab.is_focused("Unpin 12:00")
  tab.press("space")
  expect pinned_in(tab) == "" and dials_of(tab) == "20°N | 3 February | 187° S"
  tab.type("Latitude", "0")
  expect dials_of(tab) == "0° | 3 February | 187° S"
}

test "a pin can be moved, outlasts another cat and a reload, and comes out for the chart's home" {
  tab = open_tab("/")
  pin_miso(tab)
  tab.type("Latitude", "50")
  expect dials_of(tab) == "50°N | 26 April | 187° S"
  tab.click("Pin 15:00")
  expect dials_of(tab) == "50°N | 16 April | 186° S" and pinned_in(tab) == "15:00"
  expect album(tab)[0] == "12:00 11 cm off"

  tab.visit("/?cat=2")
  expect dials_of(tab) == "20°N | 21 December | 150° SSE" and pinned_in(tab) == ""
  tab.back()
  tab.reload()
  expect dials_of(tab) == "50°N | 16 April | 186° S" and pinned_in(tab) == "15:00"
  tab.click("Chart (+1 clue)")
  expect pinned_in(tab) == "15:00"
  tab.click("Try the best fit")
  expect pinned_in(tab) == ""
}

test "a pin passes through homes that are ruled out, and giving up takes it out" {
  tab = open_tab("/?cat=3")
  mark_at(tab, 120)
  ask_at(tab, -60)
  expect album(tab)[1] == "11:00 no cat" and tab.count(css(".pin")) == 1
  tab.click("Pin 14:00")
  expect dials_of(tab) == "37°N | 30 December | 227° SW"
  tab.type("Latitude", "-65")
  expect dials_of(tab) == "65°S | 16 March | 344° NNW" and pinned_in(tab) == "14:00"
  tab.click("Give up")
  tab.click("Show me")
  expect dials_of(tab) == "67°N | 10 September | 230° SW"
  tab.type("Latitude", "0")
  expect dials_of(tab) == "0° | 10 September | 230° SW"
}

test "a mark that nothing holds isn't pinned, and a pin comes out when its mark is moved" {
  tab = open_tab("/")
  ask_at(tab, -180)
  click_floor(tab, -20, 20)
  tab.click("Pin 09:00")
  expect text_of(tab, ".toasts").contains("Your 09:00 mark can't be pinned")
  expect dials_of(tab) == "20°N | 21 December | 150° SSE" and pinned_in(tab) == ""
  tab.click("Mark the cat")
  tab.click("Pin 09:00")
  expect dials_of(tab) == "20°N | 17 February | 189° S" and pinned_in(tab) == "09:00"
  click_floor(tab, -20, 20)
  expect dials_of(tab) == "20°N | 17 February | 189° S" and pinned_in(tab) == ""
}

test "an earlier pin stays when another mark is made, moved or refused, or its own is made again" {
  tab = open_tab("/")
  mark_at(tab, 0)
  tab.click("Pin 12:00")
  click_floor(tab, 20, 80)
  mark_at(tab, -180)
  click_floor(tab, -20, 20)
  tab.click("Pin 09:00")
  expect dials_of(tab) == "20°N | 3 February | 187° S" and pinned_in(tab) == "12:00"
}

test "a pin that lands on a wrong answer leaves it refused" {
  tab = open_tab("/?cat=7")
  for minute in [-120, -60] { mark_at(tab, minute) }
  set_dials(tab, 4, 265, 99)
  tab.click("This is the place")
  tab.click("Pin 10:00")
  expect dials_of(tab) == "4°N | 23 September | 99° E" and pinned_in(tab) == "10:00"
  expect text_of(tab, ".advice").starts_with("Nobody home!")
  expect tab.is_disabled("This is the place") and text_of(tab, ".clues") == "Clues used 3"
}

test "a wrong answer leaves the pin in" {
  tab = open_tab("/")
  pin_miso(tab)
  tab.click("This is the place")
  expect text_of(tab, ".advice").starts_with("Nobody home!") and pinned_in(tab) == "12:00"
}

test "dials that were saved before there were pins are read, and kept beside a pin" {
  tab = open_blank_tab()
  tab.store(:local, "dials", `[[3,{"latitude":67,"day":252,"facing":230}]]`)
  tab.visit("/?cat=1")
  pin_miso(tab)
  tab.visit("/?cat=3")
  expect dials_of(tab) == "67°N | 10 September | 230° SW"
}
