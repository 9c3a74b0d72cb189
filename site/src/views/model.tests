import test_tabs { open_tab, role }
import ../helpers { floor_color, hex, mark_at, pixel_of, set_dials, text_of }

with test_tabs

test "the model says why it has no sunbeam" {
  tab = open_tab("/")
  set_dials(tab, 45, 80, 0)
  expect text_of(tab, ".model .tag") == "Model at 12:00 The sun is behind the house"
  set_dials(tab, 60, 354, 180)
  expect text_of(tab, ".model .tag") == "Model at 12:00 The beam is against a wall"
  set_dials(tab, 70, 354, 180)
  expect text_of(tab, ".model .tag") == "Model at 12:00 The sun is down"
}

test "the track has a dot where the cat would be at 09:00" {
  tab = open_tab("/")
  expect hex(floor_color(tab, "The model room", 141, 100)) != "#eaf4ff"
  set_dials(tab, 45, 80, 180)
  expect hex(floor_color(tab, "The model room", 141, 100)) == "#eaf4ff"
}

test "a mark's ring goes round the model's beam at the mark's time, whatever the clock says" {
  tab = open_tab("/")
  mark_at(tab, -180)
  tab.type("Time of day", "120")
  set_dials(tab, 45, 80, 180)
  model = role(:img, "The model room")
  middle = pixel_of(tab, "The model room", 141, 100)
  radius = 12.0 * tab.bounding_box(model).width / 720.0
  expect hex(tab.color_at(model, middle.x - radius, middle.y)) == "#ff6f61"
}
