import ../rules/room { nap_at }
import ../rules/sun { Home, Sun, sun_at }
import ./camera { Place }

test "the cat is in the middle of the patch that's painted" (home: Home) {
  for minute in -480..480 by 20 {
    cat = nap_at(home, minute) else continue
    expect is_shining_in(sun_at(home, minute))
    corners = panes().flat_map(pane => patch_on_floor(pane, sun_at(home, minute)))
    touches_wall = corners.any(corner => corner.x.abs() > 199.9 or corner.y > 319.9)
    if touches_wall { continue }

    var middle = Place(0.0, 0.0, 0.0)
    for corner in corners { middle += corner / 16.0 }
    expect middle.x.is_near(F64(cat.x), 0.51) and middle.y.is_near(F64(cat.y), 0.51)
  }
}

test "a low sun on the right lights the left wall" {
  sun = Sun { right: 0.8, ahead: 0.59, up: 0.1 }
  corners = panes().flat_map(pane => patch_on_wall(pane, sun))
  expect corners.size == 16 and corners.all(it => it.x.is_near(-200.0, 1e-9) and it.z > 0.0)
  expect panes().all(pane => patch_on_floor(pane, sun).is_empty())
}
