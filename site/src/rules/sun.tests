import ./calendar { Minute, june_solstice }

fn altitude(sun: Sun) -> F64 { sun.up.asin().to_degrees() }

// This is the sun's compass bearing if the window faces north.
fn bearing(sun: Sun) -> F64 { sun.right.atan2(sun.ahead).to_degrees().floor_mod(360.0) }

test "the declination is within a degree and a half of an almanac's" {
  almanac = [(0, -23.0), (31, -17.2), (78, 0.0), (120, 15.0), (171, 23.4), (243, 8.3), (304, -14.4)]
  for (day, degrees) in almanac { expect declination(day).is_near(degrees, 1.5) }
}

test "at noon in June the sun is high in London's south, and low in Sydney's north" {
  london = sun_at(Home { latitude: 52, day: june_solstice, facing: 0 }, 0)
  expect altitude(london).is_near(90.0 - 52.0 + 23.44, 0.01)
  expect bearing(london).is_near(180.0, 0.01)

  sydney = sun_at(Home { latitude: -34, day: june_solstice, facing: 0 }, 0)
  expect altitude(sydney).is_near(90.0 - 34.0 - 23.44, 0.01)
  expect sydney.ahead > 0.0 and sydney.right.is_near(0.0, 1e-9)
}

test "on the equator at an equinox, the sun climbs from due east at 15 degrees an hour" {
  sun = sun_at(Home { latitude: 0, day: 80, facing: 0 }, -240)
  expect altitude(sun).is_near(30.0, 0.2) and bearing(sun).is_near(90.0, 0.2)
}

test "the morning sun is on the left of a window that faces south" {
  expect sun_at(Home { latitude: 45, day: 80, facing: 180 }, -120).right.is_near(-0.5, 0.001)
}

test "the sun's direction is a unit vector" (home: Home, minute: Minute) {
  sun = sun_at(home, minute)
  expect sun.right.hypot(sun.ahead).hypot(sun.up).is_near(1.0, 1e-9)
}
