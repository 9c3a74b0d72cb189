import ./calendar { earliest, latest }
import ./plain_sun { landing_of }
import ./sun { Home, sun_at }

// At noon on this day the sun is 45 degrees up, and the window's middle is a meter from the floor.
const bordeaux = Home { latitude: 45, day: 80, facing: 180 }

test "a noon sun at 45 degrees puts the cat a meter from the window" {
  expect nap_at(bordeaux, 0) == Spot { x: 0, y: 100 }
  expect nap_at(Home { ..bordeaux, facing: 210 }, 0) == Spot { x: 50, y: 86 }
}

// At three hours from noon, x is 100 * tan(45°) / cos(latitude).
test "at an equinox the cat keeps to a straight line, and goes the other way in the south" {
  expect nap_at(bordeaux, -180) == Spot { x: 141, y: 100 }
  expect nap_at(bordeaux, 180) == Spot { x: -141, y: 100 }
  expect nap_at(Home { latitude: -45, day: 80, facing: 0 }, -180) == Spot { x: -142, y: 100 }
}

test "the cat is out at night, in the shade, and when the beam is on a wall" {
  expect beam_at(bordeaux, -720) is none and nap_at(bordeaux, -720) is none
  expect nap_at(Home { ..bordeaux, facing: 0 }, 0) is none
  expect beam_at(bordeaux, 240) is not none and nap_at(bordeaux, 240) is none
}

test "a sleeping cat sees the sun in the middle of the window" (home: Home) {
  for minute in -720..720 by 7 {
    cat = nap_at(home, minute) else continue
    sun = sun_at(home, minute)
    (right, ahead, up) = (-F64(cat.x), F64(cat.y), 100.0)
    cosine = (right * sun.right + ahead * sun.ahead + up * sun.up) / right.hypot(ahead).hypot(up)
    expect cosine > 0.5.to_radians().cos()
  }
}

fn expect_plain_beams(home: Home) {
  for minute in -720..720 {
    plain = landing_of(home, minute, 0.0, 100.0)
    if beam_at(home, minute) is some(beam) {
      expect plain is some((x, y))
        and x.is_near(F64(beam.x), 0.501)
        and y.is_near(F64(beam.y), 0.501)
    } else {
      expect plain is not some((x, y)) or max(x.abs(), y.abs()) > 10_000.0
    }
  }
}

test "all day, the beam is where the sun's altitude and azimuth put it" (home: Home) {
  expect_plain_beams(home)
}

test "the beam is in place on the equator, the tropics and the last latitudes, in each season" {
  for latitude in [-70, -23, 0, 23, 70] {
    for day in [0, 80, 171, 262, 353, 354, 364] {
      for facing in [0, 90, 225, 359] { expect_plain_beams(Home { latitude, day, facing }) }
    }
  }
}

test "tiles are named from the window's left corner" {
  expect Spot { x: -200, y: 0 }.tile_name() == "A1"
  expect Spot { x: -1, y: 79 }.tile_name() == "E2"
  expect Spot { x: 0, y: 80 }.tile_name() == "F3"
  expect Spot { x: 200, y: 320 }.tile_name() == "J8"
}

test "even under the midnight sun, no cat naps before the clock starts or after it stops" {
  for facing in 0..360 {
    home = Home { latitude: 70, day: 171, facing }
    expect nap_at(home, earliest) is none and nap_at(home, latest) is none
  }
}

test "the sun's height is read from a spot, to the nearest degree" {
  spots = [(0, 0), (60, 80), (-60, 80), (0, 101), (0, 102), (200, 320)]
  expect spots.map(((x, y)) => Spot { x, y }.sun_height()) == [90, 45, 45, 45, 44, 15]
}
