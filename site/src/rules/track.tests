import ./calendar { twin_day }
import ./room { Spot }
import ./sun { Home }

const bordeaux = Home { latitude: 45, day: 80, facing: 180 }

// The cat may lie 185 cm to either side. The beam is 185.4 cm out after 211 minutes, and then 187.
test "a track has every minute at which the cat is on the floor" {
  minutes = track_of(bordeaux).map(nap => nap.minute)
  expect minutes.size == 423 and minutes.first() == -211 and minutes.last() == 211
  expect track_of(Home { ..bordeaux, facing: 0 }).is_empty()
}

test "a quarter of a tile is close, and any more isn't" {
  expect are_close(Spot { x: 0, y: 0 }, Spot { x: 6, y: 8 })
  expect not are_close(Spot { x: 0, y: 0 }, Spot { x: 1, y: 10 })
  expect not are_close(Spot { x: 0, y: 0 }, none)
}

test "an answer that's a little out on every dial is accepted" {
  near = Home { latitude: 46, day: 82, facing: 182 }
  expect track_of(near).first()?.minute != track_of(bordeaux).first()?.minute
  expect is_same_track(bordeaux, near)
}

test "an answer that's well out on any one dial is refused" {
  expect not is_same_track(bordeaux, Home { ..bordeaux, latitude: 35 })
  expect not is_same_track(bordeaux, Home { ..bordeaux, day: 110 })
  expect not is_same_track(bordeaux, Home { ..bordeaux, facing: 190 })
}

test "the mirror image in the other hemisphere is refused, since its cat walks backward" {
  expect not is_same_track(bordeaux, Home { latitude: -45, day: 80, facing: 0 })
}

test "a room that gets no sun doesn't pass for one that does" {
  expect not is_same_track(bordeaux, Home { ..bordeaux, facing: 0 })
  expect not is_same_track(Home { latitude: 70, day: 354, facing: 180 }, bordeaux)
}

test "a day and its twin have exactly the same track" (home: Home) {
  expect track_of(home) == track_of(Home { ..home, day: twin_day(home.day) })
}

test "a tropical summer has a morning nap and an afternoon one" {
  expect stretches_of(bordeaux) == [track_of(bordeaux)]
  stretches = stretches_of(Home { latitude: 20, day: 171, facing: 0 })
  expect stretches.size == 2
  expect stretches[0].all(nap => nap.minute < 0) and stretches[1].all(nap => nap.minute > 0)
}
