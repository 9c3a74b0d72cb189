import test_tabs { open_tab, role }

test "the model's patch follows the clock" with test_tabs {
  tab = open_tab("/")
  model = role(:img, "The model room")
  scale = tab.bounding_box(model).width / 720.0
  expect tab.color_at(model, 390.0 * scale, 265.0 * scale).r > 180
  tab.type("Time of day", "180")
  expect tab.color_at(model, 390.0 * scale, 265.0 * scale).r < 100
}

test "the real room has a ginger cat in its sunbeam" with test_tabs {
  tab = open_tab("/")
  photo = role(:img, "The real room")
  scale = tab.bounding_box(photo).width / 720.0
  fur = tab.color_at(photo, 364.0 * scale, 282.0 * scale)
  expect (fur.r, fur.g, fur.b) == (0xee, 0x94, 0x40)
}
