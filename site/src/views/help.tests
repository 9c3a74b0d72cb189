import test_tabs { open_tab, role }
import ../helpers/moves { set_dials }
import ../helpers/readings { text_of }

with test_tabs

test "the help's example is what the model shows" {
  tab = open_tab("/")
  tab.click("How to play")
  expect tab.has_text(role(:dialog), "two and a half tiles away lives at 45°")
  expect tab.has_text(role(:dialog), "Pin a mark in the album, for free")
  tab.click("Back to the cat")
  set_dials(tab, 45, 80, 180)
  expect text_of(tab, ".model .tag") == "Model at 12:00 Sunbeam on F3"
}
