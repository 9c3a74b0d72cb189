import random
import test_tabs { css, open_blank_tab, open_tab, role }
import ./helpers/gestures { click_floor }
import ./helpers/moves { answer_with, ask_at, give_up, mark_at, pin_miso }
import ./helpers/readings { album, dials_of, pinned_in, text_of }

with test_tabs

// This is the example in README.md.
test "pinning a mark is free, and sliding to the cat's latitude then wins three paws" {
  tab = open_tab("/")
  pin_miso(tab)
  expect dials_of(tab) == "20°N | 3 February | 187° S" and pinned_in(tab) == "12:00"
  expect album(tab) == ["12:00 0 cm off", "15:00 22 cm off"]
  expect text_of(tab, ".clues") == "Clues used 2"

  tab.type("Latitude", "39")
  expect dials_of(tab) == "39°N | 28 March | 187° S"
  expect album(tab) == ["12:00 0 cm off", "15:00 0 cm off"]
  tab.click("This is the place")
  expect tab.is_visible(role(:img, "3 of 3 paws"))
  expect dials_of(tab) == "39°N | 28 March | 187° S" and text_of(tab, ".pin-tag") == ""
  tab.type("Latitude", "0")
  expect dials_of(tab) == "0° | 28 March | 187° S"
}

test "the keyboard pins and unpins a mark, and unpinning moves no dial" {
  tab = open_tab("/")
  mark_at(tab, 0)
  tab.press_in("Pin 12:00", "enter")
  expect pinned_in(tab) == "12:00" and tab.is_focused("Unpin 12:00")
  tab.press("space")
  expect pinned_in(tab) == "" and dials_of(tab) == "20°N | 3 February | 187° S"
  tab.type("Latitude", "0")
  expect dials_of(tab) == "0° | 3 February | 187° S"
}

test "a pin can be moved, outlasts another cat and a reload, and comes out for the chart's home" {
  tab = open_tab("/")
  pin_miso(tab)
  tab.type("Latitude", "50")
  expect dials_of(tab) == "50°N | 26 April | 187° S"
  tab.click("Pin 15:00")
  expect dials_of(tab) == "50°N | 16 April | 186° S" and pinned_in(tab) == "15:00"
  expect album(tab)[0] == "12:00 11 cm off"

  tab.visit("/?cat=2")
  expect dials_of(tab) == "20°N | 21 December | 150° SSE" and pinned_in(tab) == ""
  tab.back()
  tab.reload()
  expect dials_of(tab) == "50°N | 16 April | 186° S" and pinned_in(tab) == "15:00"
  tab.click("Chart (+1 clue)")
  expect pinned_in(tab) == "15:00"
  tab.click("Try the best fit")
  expect pinned_in(tab) == ""
}

test "a pin passes through homes that are ruled out, and giving up takes it out" {
  tab = open_tab("/?cat=3")
  mark_at(tab, 120)
  ask_at(tab, -60)
  expect album(tab)[1] == "11:00 no cat" and tab.count(css(".pin")) == 1
  tab.click("Pin 14:00")
  expect dials_of(tab) == "37°N | 30 December | 227° SW"
  tab.type("Latitude", "-65")
  expect dials_of(tab) == "65°S | 16 March | 344° NNW" and pinned_in(tab) == "14:00"
  expect text_of(tab, ".pin-tag") == "14:00 is pinned"
  give_up(tab)
  expect dials_of(tab) == "67°N | 10 September | 230° SW" and text_of(tab, ".pin-tag") == ""
  tab.type("Latitude", "0")
  expect dials_of(tab) == "0° | 10 September | 230° SW"
}

// README.md gives this as a limit.
test "with a pin in, the real latitude and date may leave a ring off its mark, and still win" {
  tab = open_tab("/?cat=53")
  for minute in [-300, -60] { mark_at(tab, minute) }
  tab.click("Pin 11:00")
  tab.type("Latitude", "-14")
  tab.type("Date", "353")
  expect dials_of(tab) == "14°S | 20 December | 116° ESE"
  expect text_of(tab, ".widest") == "Widest gap 5 cm"
  expect text_of(tab, ".advice").starts_with("Slide the latitude")
  tab.click("This is the place")
  expect text_of(tab, ".advice") == "You found Olive with 2 clues!"
  expect tab.name_of(css(".address .paws")) == "3 of 3 paws"
}

test "a mark that nothing holds isn't pinned, and a pin comes out when its mark is moved" {
  tab = open_tab("/")
  ask_at(tab, -180)
  click_floor(tab, -20, 20)
  tab.click("Pin 09:00")
  expect text_of(tab, ".toasts").contains("Your 09:00 mark can't be pinned")
  expect dials_of(tab) == "20°N | 21 December | 150° SSE" and pinned_in(tab) == ""
  tab.click("Mark the cat")
  tab.click("Pin 09:00")
  expect dials_of(tab) == "20°N | 17 February | 189° S" and pinned_in(tab) == "09:00"
  click_floor(tab, -20, 20)
  expect dials_of(tab) == "20°N | 17 February | 189° S" and pinned_in(tab) == ""
}

test "an earlier pin stays when another mark is made, moved or refused, or its own is made again" {
  tab = open_tab("/")
  mark_at(tab, 0)
  tab.click("Pin 12:00")
  click_floor(tab, 20, 80)
  mark_at(tab, -180)
  click_floor(tab, -20, 20)
  tab.click("Pin 09:00")
  expect dials_of(tab) == "20°N | 3 February | 187° S" and pinned_in(tab) == "12:00"
}

test "a pin that lands on a wrong answer leaves it refused" {
  tab = open_tab("/?cat=7")
  for minute in [-120, -60] { mark_at(tab, minute) }
  answer_with(tab, 4, 265, 99)
  tab.click("Pin 10:00")
  expect dials_of(tab) == "4°N | 23 September | 99° E" and pinned_in(tab) == "10:00"
  expect text_of(tab, ".advice").starts_with("Nobody home!")
  expect tab.is_disabled("This is the place") and text_of(tab, ".clues") == "Clues used 3"
}

test "a wrong answer leaves the pin in" {
  tab = open_tab("/")
  pin_miso(tab)
  tab.click("This is the place")
  expect text_of(tab, ".advice").starts_with("Nobody home!") and pinned_in(tab) == "12:00"
}

test "dials that were saved before there were pins are read, and kept beside a pin" {
  tab = open_blank_tab()
  tab.store(:local, "dials", `[[3,{"latitude":67,"day":252,"facing":230}]]`)
  tab.visit("/?cat=1")
  pin_miso(tab)
  tab.visit("/?cat=3")
  expect dials_of(tab) == "67°N | 10 September | 230° SW"
}

test "a pin is saved and read just as earlier versions had it" {
  save = `[[1,{"latitude":20,"day":33,"facing":187,"pin":{"minute":0,"spot":{"x":9,"y":74}}}]]`
  tab = open_tab("/")
  pin_miso(tab)
  expect tab.stored(:local, "dials") == save
  tab.click("Turn right")
  tab.store(:local, "dials", save, is_heard: false)
  tab.reload()
  expect dials_of(tab) == "20°N | 3 February | 187° S" and pinned_in(tab) == "12:00"
}

test "one saved dial that can't be read resets every cat's dials with no notice, but no case" {
  tab = open_tab("/?cat=1")
  pin_miso(tab)
  tab.type("Latitude", "39")
  tab.visit("/?cat=2")
  tab.type("Latitude", "10")
  text = tab.stored(:local, "dials") else panic("nothing was saved")
  tab.store(:local, "dials", text.replace(`"latitude":10`, `"latitude":71`), is_heard: false)
  tab.close()

  fresh = open_tab("/?cat=1")
  expect dials_of(fresh) == "20°N | 21 December | 150° SSE" and pinned_in(fresh) == ""
  expect text_of(fresh, ".toasts") == ""
  expect album(fresh) == ["12:00 57 cm off", "15:00 83 cm off"]
  expect text_of(fresh, ".clues") == "Clues used 2"
}

test "a pin doesn't come back with its mark, whichever tab moved it" {
  (first, second) = (open_tab("/?cat=1"), open_tab("/?cat=1"))
  mark_at(first, 0)
  first.click("Pin 12:00")
  expect pinned_in(second) == "12:00"
  click_floor(second, 100, 200)
  expect pinned_in(first) == "" and dials_of(first) == "20°N | 3 February | 187° S"
  first.click("Mark the cat")
  expect pinned_in(first) == "" and pinned_in(second) == ""
}

test "a pin that's lost with its case doesn't come back when the same mark is made" {
  tab = open_tab("/")
  pin_miso(tab)
  tab.store(:local, "cases", each(`{oops`, `{"cases":[]}`), is_heard: false)
  tab.reload()
  mark_at(tab, 0)
  expect pinned_in(tab) == "" and dials_of(tab) == "20°N | 3 February | 187° S"
}

test "a saved pin doesn't show if the dials are off it, or it isn't one of the marks" {
  (good, bad) =
    each((`"facing":187`, `"facing":188`), (`"latitude":20`, `"latitude":40`), (`"x":9`, `"x":8`))
  tab = open_tab("/")
  pin_miso(tab)
  text = tab.stored(:local, "dials") else panic("nothing was saved")
  tab.store(:local, "dials", text.replace(good, bad))
  expect pinned_in(tab) == ""
}

test "a tab that slept through another's turn of the window keeps its dials and its pin together" {
  tab = open_tab("/")
  pin_miso(tab)
  tab.store(:local, "dials", `[[1,{"latitude":0,"day":0,"facing":0}]]`, is_heard: false)
  tab.type("Latitude", "39")
  tab.reload()
  expect dials_of(tab) == "39°N | 28 March | 187° S" and pinned_in(tab) == "12:00"
}

test "a mark can be pinned when the browser won't save" {
  tab = open_tab("/")
  tab.set_storage_full(true)
  pin_miso(tab)
  tab.type("Latitude", "39")
  expect dials_of(tab) == "39°N | 28 March | 187° S" and pinned_in(tab) == "12:00"
}

type Act =
  | pin_noon
  | pin_afternoon
  | set_latitude
  | set_day
  | north
  | earlier
  | turn_window
  | reload

// Generated lists of acts would take minutes, since each run opens two tabs in Chromium.
test "whatever two tabs do by turns, they show the same pin, and it's 3 cm off or less" {
  set_time_limit(120s)
  var rng = random.new(each(1, 2, 3))
  tabs = [open_tab("/?cat=1"), open_tab("/?cat=1")]
  pin_miso(tabs[0])
  var expected = "12:00"
  for _ in 0..40 {
    tab = tabs[rng.below(2)]
    act = Act.all[rng.below(Act.all.size)]
    match act {
      :pin_noon | :pin_afternoon => {
        time = if act is :pin_noon { "12:00" } else { "15:00" }
        tab.click(if expected == time { "Unpin {time}" } else { "Pin {time}" })
        expected = if expected == time { "" } else { time }
      }
      :set_latitude => tab.type("Latitude", "{rng.below(141) - 70}")
      :set_day => tab.type("Date", "{rng.below(365)}")
      :north => tab.click("A degree north")
      :earlier => tab.click("A day earlier")
      :turn_window => {
        tab.click("Turn right")
        expected = ""
      }
      :reload => tab.reload()
    }

    for shown in tabs {
      expect pinned_in(shown) == expected and text_of(shown, ".clues") == "Clues used 2"
      expect expected == ""
        or text_of(shown, ".pinned .gap") is "0 cm off" | "1 cm off" | "2 cm off" | "3 cm off"
    }
  }
}
