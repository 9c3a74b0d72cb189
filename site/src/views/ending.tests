import test_tabs { open_tab }
import ../helpers/moves { give_up }
import ../helpers/readings { text_of }

with test_tabs

test "the ending names no second date for 21 June, which is its own twin" {
  tab = open_tab("/?cat=58")
  give_up(tab)
  expect text_of(tab, ".address h2") == "Amelia lives in Accra, Ghana"
  expect text_of(tab, ".truth") == "It's summer: 6°N, 21 June, facing 267° W."
}
