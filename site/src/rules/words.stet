// A home, in words.
import ./calendar { date_of, date_text }
import ./sun { Bearing, Home, Latitude }

const compass_points: List<Text> = [
  "N", "NNE", "NE", "ENE", "E", "ESE", "SE", "SSE", "S", "SSW", "SW", "WSW", "W", "WNW", "NW",
  "NNW",
]

pub type Season = winter | spring | summer | autumn

pub fn latitude_text(latitude: Latitude) -> Text {
  if latitude == 0 { "0°" } else if latitude > 0 { "{latitude}°N" } else { "{-latitude}°S" }
}

pub fn bearing_text(bearing: Bearing) -> Text {
  "{bearing}° {compass_points[(bearing * 16 + 180) / 360 % 16]}"
}

pub fn home_text(home: Home) -> Text {
  "{latitude_text(home.latitude)}, {date_text(home.day)}, facing {bearing_text(home.facing)}"
}

// Seasons go by whole months, as a forecaster's do.
pub fn season_of(home: Home) -> Season {
  half_year_on = if home.latitude < 0 { 6 } else { 0 }
  Season.all[(date_of(home.day).month + half_year_on) % 12 / 3]
}

expect [39, 0, -12].map(it => latitude_text(it)) == ["39°N", "0°", "12°S"]
expect [11, 12, 270, 349].map(it => bearing_text(it)) == ["11° N", "12° NNE", "270° W", "349° N"]
expect season_of(Home { latitude: 39, day: 334, facing: 0 }) == :winter
expect season_of(Home { latitude: -39, day: 333, facing: 0 }) == :spring
