// The state of the model's three dials, which is kept for each cat.
import storage
import ./game
import ./rules/calendar { Day }
import ./rules/deal { CatNumber }
import ./rules/sun { Bearing, Home, Latitude }

const untouched = Home { latitude: 20, day: 354, facing: 150 }

live saved = storage.slot("dials", Map<CatNumber, Home>())
pub live home = @saved.value.get(game.number) else untouched

pub fn set(model: Home) {
  number = game.number
  @saved.change(models => models[number] = model)
}

pub fn set_latitude(latitude: Latitude) { set(Home { ..@home, latitude }) }
pub fn set_day(day: Day) { set(Home { ..@home, day }) }
pub fn set_facing(facing: Bearing) { set(Home { ..@home, facing }) }
