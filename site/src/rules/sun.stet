// The one sun that lights both the snapshots and the model room. The Earth's orbit is taken to be a
// circle, and the air bends no light.
import json { Json }
import math { tau }
import ./calendar { Day, Minute, days_from_solstice, days_in_year }

const axial_tilt = 23.44
pub const max_latitude = 70

// Degrees north of the equator.
pub type Latitude = Int where -max_latitude <= it <= max_latitude

// Degrees clockwise from north.
pub type Bearing = Int where 0 <= it < 360

// All that there is to find out, and all that the dials set. The window looks out toward `facing`.
pub data Home is Json { latitude: Latitude, day: Day, facing: Bearing }

// The direction of the sun, as a unit vector, for someone who is looking out of the window.
pub data Sun { right: F64, ahead: F64, up: F64 }

// The latitude at which the sun is overhead at noon, in degrees.
pub fn declination(day: Day) -> F64 {
  orbit = tau * F64(days_from_solstice(day)) / F64(days_in_year)
  (axial_tilt.to_radians().sin() * orbit.cos()).asin().to_degrees()
}

pub fn sun_at(home: Home, minute: Minute) -> Sun {
  latitude = F64(home.latitude).to_radians()
  facing = F64(home.facing).to_radians()
  overhead = declination(home.day).to_radians()

  // The Earth turns by a degree in four minutes.
  turn = (F64(minute) / 4.0).to_radians()
  east = -overhead.cos() * turn.sin()
  north = latitude.cos() * overhead.sin() - latitude.sin() * overhead.cos() * turn.cos()

  Sun {
    right: east * facing.cos() - north * facing.sin(),
    ahead: east * facing.sin() + north * facing.cos(),
    up: latitude.sin() * overhead.sin() + latitude.cos() * overhead.cos() * turn.cos(),
  }
}
