import test_tabs { BrowserTab, css, open_tab, role }
import ../helpers/moves {
  answer_with, ask_at, find_miso, give_up, give_up_on, mark_at, miss_olive, pin_miso, set_dials,
}
import ../helpers/pixels { floor_color }
import ../helpers/readings { album, dials_of, text_of }

with test_tabs

test "the coach leads a player to the cat, and the twin date is accepted" {
  tab = open_tab("/")
  expect text_of(tab, ".advice").starts_with("Pick a time") and tab.is_disabled("This is the place")
  ask_at(tab, 0)
  expect text_of(tab, ".advice").starts_with("Click on Miso in the 12:00 snapshot")
  tab.click("Mark the cat")
  expect text_of(tab, ".advice").starts_with("Many homes fit one mark")
  mark_at(tab, 120)
  expect text_of(tab, ".advice").starts_with("Pin a mark")
  set_dials(tab, 40, 86, 187)
  expect text_of(tab, ".advice").starts_with("Your model fits every mark")

  tab.double_click("This is the place")
  expect text_of(tab, ".advice") == "You found Miso with 2 clues!"
  expect tab.is_visible("Miso lives in Lisbon, Portugal")
  expect tab.is_visible(role(:img, "3 of 3 paws"))
  expect text_of(tab, ".truth")
    == "It's autumn: 39°N, 14 September, facing 187° S. The sun takes the same path on 28 March."
  expect text_of(tab, ".yours").starts_with("You said 40°N, 28 March, facing 187° S,")
}

test "a right answer after one snapshot is found with 1 clue, and earns three paws" {
  tab = open_tab("/?cat=1")
  mark_at(tab, 0)
  answer_with(tab, 39, 256, 187)
  expect text_of(tab, ".advice") == "You found Miso with 1 clue!"
  expect tab.name_of(css(".address .paws")) == "3 of 3 paws"
}

// README.md gives these as limits.
test "an answer that's far from the truth wins if its track is the same" {
  (cat, name, minute, truth, (latitude, day, facing), said) = each(
    (98, "Kepler", 180, "17°N", (-19, 339, 307), "19°S, 6 December, facing 307°"),
    (871, "Zenith", 240, "16°S", (0, 253, 354), "0°, 11 September, facing 354°"),
  )
  tab = open_tab("/?cat={cat}")
  mark_at(tab, minute)
  answer_with(tab, latitude, day, facing)
  expect text_of(tab, ".advice") == "You found {name} with 1 clue!"
  expect text_of(tab, ".truth b").starts_with(truth)
  expect text_of(tab, ".yours").starts_with("You said {said}")
}

test "the coach suggests a pin, then sliding the latitude, and its other advice stays" {
  tab = open_tab("/")
  mark_at(tab, 0)
  tab.click("Pin 12:00")
  expect text_of(tab, ".advice").starts_with("Many homes fit one mark")
  mark_at(tab, 180)
  expect text_of(tab, ".advice").starts_with("Slide the latitude until the other rings land")
  tab.click("Unpin 12:00")
  expect text_of(tab, ".advice").starts_with("Pin a mark")
  tab.click("Pin 12:00")
  tab.type("Latitude", "39")
  expect text_of(tab, ".advice") == "Your model fits every mark. Is this the place?"
}

test "with a pin in, the coach adds that the date may need turning too" {
  tab = open_tab("/?cat=1")
  pin_miso(tab)
  expect text_of(tab, ".advice")
    == "Slide the latitude until the other rings land on their crosses. "
      + "The date may need turning too. A ring is the model's sunbeam at that time."
}

test "a snapshot with no cat still costs a clue" {
  tab = open_tab("/")
  ask_at(tab, 400)
  expect text_of(tab, ".advice").ends_with("The postcard promised a nap at 12:00.")
  expect text_of(tab, ".clues") == "Clues used 1"
}

test "the reason that's given for an empty snapshot is true whether or not its floor is sunlit" {
  (number, minute, x, y, is_lit) = each(
    (1, 250, -150, 55, true),  // The middle of the beam is on a side wall.
    (3, 215, -5, 220, true),   // It's on the back wall.
    (7, -25, -30, 10, true),   // It's too near the window.
    (1, 480, 0, 100, false),   // The sun has set.
  )
  tab = open_tab("/?cat={number}")
  ask_at(tab, minute)
  expect (floor_color(tab, :snapshot, x, y).r > 240) == is_lit
  expect text_of(tab, ".advice").starts_with("The cat needs room in the very middle of a sunbeam.")
}

// This model's cat is 15 cm from a wall at 08:00, and 27 cm from one at 16:00.
fn model_an_extra_nap(tab: BrowserTab) {
  for minute in [0, 60] { mark_at(tab, minute) }
  for minute in [-240, 240] { ask_at(tab, minute) }
  set_dials(tab, 47, 234, 187)
}

fn extra_nap_at(time: Str) -> Text {
  "Your model has a nap at {time}, but your snapshot shows that Miso was out."
}

test "the coach names the earliest snapshot with no cat that rules a model out" {
  tab = open_tab("/")
  model_an_extra_nap(tab)
  expect album(tab) == ["12:00 1 cm off", "13:00 1 cm off", "08:00 no cat", "16:00 no cat"]
  expect text_of(tab, ".advice") == extra_nap_at("16:00")
  ask_at(tab, -224)
  expect text_of(tab, ".advice") == extra_nap_at("08:16")

  // This one's cat is in at 08:16 too, but only 15 cm from a wall.
  set_dials(tab, 39, 255, 187)
  expect text_of(tab, ".model .tag").starts_with("Model at 08:16 Sunbeam on")
  expect text_of(tab, ".advice") == "Your model fits every mark. Is this the place?"
  tab.click("This is the place")
  expect text_of(tab, ".advice") == "You found Miso with 5 clues!"
}

test "a model that a snapshot rules out can still be given, at the usual price" {
  tab = open_tab("/")
  model_an_extra_nap(tab)
  tab.click("This is the place")
  expect text_of(tab, ".advice").starts_with("Nobody home! Your model fits the marks, but")
  expect text_of(tab, ".clues") == "Clues used 5"
}

test "a wrong answer costs one clue, and can't be given again" {
  tab = open_tab("/")
  mark_at(tab, 0)
  tab.double_click("This is the place")
  expect text_of(tab, ".advice") == "Nobody home! Your model doesn't fit all of your marks yet."
  tab.click("Turn left")
  expect tab.is_enabled("This is the place")
  tab.click("Turn right")
  expect tab.is_disabled("This is the place") and text_of(tab, ".clues") == "Clues used 2"
}

test "the twin date of a wrong answer is refused for the same reason, and for free" {
  tab = open_tab("/?cat=7")
  miss_olive(tab)
  reason = "Nobody home! Your model fits the marks, but it's wrong at 07:11."
  expect text_of(tab, ".advice") == reason
  set_dials(tab, 7, 83, 99)
  expect dials_of(tab) == "7°N | 25 March | 99° E" and text_of(tab, ".advice") == reason
  expect tab.is_disabled("This is the place") and text_of(tab, ".clues") == "Clues used 4"

  tab.type("Window direction", "98")
  tab.click("This is the place")
  expect text_of(tab, ".advice").starts_with("Nobody home!")
  expect text_of(tab, ".clues") == "Clues used 5"
}

// At 13°N in December the noon sun is as high as Miso's, but the track bends into the room.
test "an answer that fits the marks but not the day is refused, with a time that shows why" {
  tab = open_tab("/")
  mark_at(tab, 0)
  answer_with(tab, 13, 354, 187)
  expect text_of(tab, ".advice").ends_with("fits the marks, but it's wrong at 15:53.")
  tab.press_in("Ask for a snapshot", "enter")
  expect tab.is_focused("Mark the cat") and text_of(tab, ".print b") == "15:53"
  tab.click("Mark the cat")
  expect tab.count(css(".gap")) == 2 and tab.count(css(".gap.snug")) == 1
}

test "an answer whose only fault is an extra nap is told so, and the clock stays put" {
  tab = open_tab("/")
  mark_at(tab, 0)
  answer_with(tab, 40, 251, 187)
  expect text_of(tab, ".advice") == "Nobody home! Your model has a nap at 15:55, when Miso is out."
  expect text_of(tab, ".clock b") == "12:00"
}

test "giving up asks first, and earns no paws" {
  tab = open_tab("/")
  tab.click("Give up")
  tab.press("escape")
  expect tab.is_visible("Ask for a snapshot")
  give_up(tab)
  expect tab.is_visible("Miso lives in Lisbon, Portugal")
  expect tab.is_visible(role(:img, "0 of 3 paws"))
  expect dials_of(tab) == "39°N | 14 September | 187° S"
}

test "the next cat starts afresh, and Back returns to the last one" {
  tab = open_tab("/")
  find_miso(tab)
  tab.click("Challenge a friend")
  expect (tab.copied() else "").ends_with("/?cat=1")
  tab.click("Next cat")
  expect tab.is_visible("No. 2, Magellan") and album(tab).is_empty()
  expect text_of(tab, ".reading b") == "15:00 | 20°N | 21 December | 150° SSE | 0"
  tab.back()
  expect text_of(tab, ".yours") == "You had it exactly."
}

test "after the last cat, the next is the first one whose case isn't over" {
  tab = open_tab("/")
  tab.set_frame_rate(2)
  for number in [1, 999] { give_up_on(tab, number) }
  tab.click("Next cat")
  expect text_of(tab, "header .muted") == "No. 2, Magellan" and tab.address() == "/?cat=2"
}

test "a question or a chart that's left open isn't carried over to another cat" {
  set_time_limit(120s)
  tab = open_tab("/")
  find_miso(tab)
  tab.visit("/?cat=3")
  tab.click("1 found")
  tab.click(css(".cards a"))
  tab.click("Next cat")
  mark_at(tab, 180)
  tab.click(each("Give up", "Chart (+1 clue)"))
  tab.back()
  tab.back()
  expect tab.is_visible("No. 3, Biscuit") and tab.is_visible("Ask for a snapshot")
  expect tab.count(role(:dialog)) == 0 and text_of(tab, ".clues") == "Clues used 0"
}
