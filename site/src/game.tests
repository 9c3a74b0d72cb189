// Saving, two tabs that share a save, and which cat an address opens.
import json
import test_tabs { BrowserTab, becomes_true, css, open_blank_tab, open_tab, role, wait }
import ./helpers/moves { answer_with, ask_at, find_miso, give_up_on, mark_at, set_dials }
import ./helpers/readings { album, text_of }
import ./rules/casebook { Casebook }

with test_tabs

// This is how the first version of the page saved a solved case, a lost one and an open one.
const first_save = `{"cases":[`
  + `{"number":1,"snapshots":[{"minute":0,"mark":{"x":9,"y":74}},{"minute":400}],`
  + `"wrong_answers":[{"latitude":20,"day":354,"facing":150}],"has_used_chart":true,`
  + `"status":{"solved":{"latitude":40,"day":86,"facing":187}}},`
  + `{"number":2,"snapshots":[],"wrong_answers":[],"has_used_chart":false,"status":"given_up"},`
  + `{"number":3,"snapshots":[{"minute":120,"mark":{"x":67,"y":218}}],`
  + `"wrong_answers":[],"has_used_chart":false,"status":"open"}]}`

// This is from when a wrong answer's twin date cost another clue.
const save_with_twins = `{"cases":[{"number":7,`
  + `"snapshots":[{"minute":-120,"mark":{"x":0,"y":59}},{"minute":-60,"mark":{"x":-6,"y":28}}],`
  + `"wrong_answers":[{"latitude":7,"day":259,"facing":99},{"latitude":7,"day":83,"facing":99}],`
  + `"has_used_chart":true,"status":"open"}]}`

fn saved_in(tab: BrowserTab) -> Casebook {
  json.decode<Casebook>(tab.stored(:local, "cases") else panic("nothing was saved"))
}

fn has_notice(tab: BrowserTab) -> Bool {
  tab.screen().contains("Your saved progress couldn't be read")
}

test "what the first version saved still means the same" {
  tab = open_blank_tab()
  tab.store(:local, "cases", first_save)
  tab.store(:local, "dials", `[[3,{"latitude":67,"day":252,"facing":230}]]`)
  tab.visit("/")
  expect tab.is_visible("No. 3, Biscuit") and album(tab) == ["14:00 0 cm off"]
  expect text_of(tab, ".advice").starts_with("Many homes fit one mark")
  tab.visit("/?cat=1")
  expect text_of(tab, ".advice") == "You found Miso with 4 clues!"
  expect tab.is_visible(role(:img, "2 of 3 paws")) and tab.is_visible("1 found")
}

test "a save that paid for a wrong answer and for its twin keeps its clues and its paws" {
  tab = open_blank_tab()
  tab.store(:local, "cases", save_with_twins)
  tab.visit("/")
  expect tab.is_visible("No. 7, Olive") and text_of(tab, ".clues") == "Clues used 5"
  expect not has_notice(tab)
  answer_with(tab, 9, 255, 100)
  expect text_of(tab, ".advice") == "You found Olive with 5 clues!"
  expect tab.is_visible(role(:img, "1 of 3 paws"))
}

test "a save with a repeated case or snapshot, or a number out of range, isn't used" {
  (good, bad) = each(
    (`"number":2`, `"number":1`),
    (`"minute":400`, `"minute":0`),
    (`"number":2`, `"number":1000`),
  )
  tab = open_blank_tab()
  tab.store(:local, "cases", first_save.replace(good, bad))
  tab.visit("/")
  expect tab.is_visible("No. 1, Miso") and text_of(tab, ".clues") == "Clues used 0"
  expect has_notice(tab)
}

test "a save that can't be read is kept, and the player is told until they've made a move" {
  tab = open_blank_tab()
  tab.store(:local, "cases", `{oops`)
  tab.visit("/")
  expect tab.is_visible("No. 1, Miso") and has_notice(tab)
  expect tab.stored(:local, "cases") == `{oops`
  tab.reload()
  expect has_notice(tab)
  tab.click("Dismiss")
  expect becomes_true(2s, () => not has_notice(tab))
  ask_at(tab, 0)
  tab.reload()
  expect not has_notice(tab) and album(tab) == ["12:00 unmarked"]
  expect tab.stored(:local, "cases.unread") == `{oops`
}

test "the notice outlasts time and moves, until it's dismissed" {
  tab = open_blank_tab()
  tab.store(:local, "cases", `{oops`)
  tab.visit("/?cat=2")
  tab.set_frame_rate(2)
  ask_at(tab, 180)
  wait(1m)
  expect has_notice(tab) and tab.count("Dismiss") == 1
}

test "there's no notice on a first visit, or in a tab that carries on when the save goes bad" {
  tab = open_tab("/")
  expect not has_notice(tab)
  ask_at(tab, 0)
  tab.store(:local, "cases", `{oops`)
  ask_at(tab, 60)
  expect album(tab) == ["12:00 unmarked", "13:00 unmarked"] and not has_notice(tab)
  expect tab.stored(:local, "cases.unread") == `{oops`
}

test "a tab that slept through another's moves can't win a case that's over, or lose the others" {
  tab = open_tab("/?cat=2")
  mark_at(tab, 180)
  set_dials(tab, -12, 37, 261)
  tab.store(:local, "cases", first_save, is_heard: false)
  tab.click("This is the place")
  expect text_of(tab, ".advice") == "Magellan slept through the whole search."
  expect saved_in(tab) == json.decode<Casebook>(first_save)
}

test "snapshots outlast a reload, and two tabs add to the same case" {
  (first, second) = (open_tab("/?cat=5"), open_tab("/?cat=5"))
  ask_at(first, 120)
  ask_at(second, 180)
  ask_at(first, 240)
  second.visit("/")
  expect second.is_visible("No. 5, Juniper")
  expect second.texts(css(".album b")) == ["14:00", "15:00", "16:00"]
}

test "two tabs that look for different cats keep both cases" {
  set_time_limit(120s)
  (first, second) = (open_tab("/?cat=4"), open_tab("/?cat=7"))
  ask_at(first, 120)
  ask_at(second, -120)
  ask_at(first, 180)
  book = saved_in(second)
  expect book.case_for(4).snapshots.map(it => it.minute) == [120, 180]
  expect book.case_for(7).snapshots.map(it => it.minute) == [-120]
}

test "a cat can still be found when the browser won't save" {
  tab = open_tab("/")
  tab.set_storage_full(true)
  find_miso(tab)
  expect text_of(tab, ".advice") == "You found Miso with 2 clues!"
}

test "a player with 998 cases behind them resumes the last, and can play it" {
  var book = Casebook()
  for number in 1..=998 { book.change(number, it => it.give_up()) }
  tab = open_blank_tab()
  tab.store(:local, "cases", json.encode(book))
  tab.visit("/")
  tab.click("Ask for a snapshot")
  expect tab.is_visible("No. 999, Ptolemy") and album(tab) == ["11:00 unmarked"]
  expect saved_in(tab).cases.size == 999
}

test "a link opens the home that deal.tests has for its number" {
  (cat, heading, home) = each(
    (2, "Magellan lives in Darwin, Australia", "12°S, 7 February, facing 261° W"),
    (42, "Pepper lives in Quito, Ecuador", "0°, 31 January, facing 136° SE"),
    (999, "Ptolemy lives in Hanoi, Vietnam", "21°N, 1 February, facing 143° SE"),
  )
  tab = open_blank_tab()
  tab.set_frame_rate(2)
  give_up_on(tab, cat)
  expect tab.is_visible(heading) and text_of(tab, ".truth b") == home
}

test "a link to a cat that doesn't exist opens the first one" {
  cat = each("0", "1000", "tom")
  expect open_tab("/?cat={cat}").is_visible("No. 1, Miso")
}

test "a case that was left for a friend's link is resumed once the friend's cat is done" {
  tab = open_tab("/")
  tab.set_frame_rate(2)
  ask_at(tab, 0)
  give_up_on(tab, 42)
  tab.visit("/")
  expect text_of(tab, "header .muted") == "No. 1, Miso" and album(tab) == ["12:00 unmarked"]
}

test "a reload stays on the player's cat, though another tab has begun a later one" {
  tab = open_tab("/")
  ask_at(tab, 0)
  ask_at(open_tab("/?cat=42"), -120)
  tab.reload()
  expect text_of(tab, "header .muted") == "No. 1, Miso" and album(tab) == ["12:00 unmarked"]
}

test "however a cat was reached, a reload and Back return to it, whatever has been saved since" {
  set_time_limit(120s)
  address = each("/", "/?cat=tom", "/?cat=1")
  tab = open_tab(address)
  tab.set_frame_rate(2)
  tab.store(:local, "cases", first_save)
  tab.reload()
  expect text_of(tab, "header .muted") == "No. 1, Miso"

  tab.click("Next cat")
  tab.reload()
  expect text_of(tab, "header .muted") == "No. 3, Biscuit"
  tab.back()
  expect text_of(tab, "header .muted") == "No. 1, Miso"
}
