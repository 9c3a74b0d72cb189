// A second way to work out where the light falls, by the sun's altitude and azimuth. It's here to
// check sun.stet and room.stet, so it has to share no code or constants with them.
import math { pi }
import ./sun { Home }

// Where the light from a point of the window meets the level of the floor, if the sun is up.
pub fn landing_of(home: Home, minute: Int, across: F64, height: F64) -> (F64, F64)? {
  degree = pi / 180.0
  longitude = (90.0 + F64(home.day - 171) * 360.0 / 365.0) * degree
  declination = ((23.44 * degree).sin() * longitude.sin()).asin()
  (latitude, hour) = (F64(home.latitude) * degree, F64(minute) / 60.0 * 15.0 * degree)

  rise = latitude.sin() * declination.sin() + latitude.cos() * declination.cos() * hour.cos()
  altitude = rise.clamp(-1.0, 1.0).asin()
  if altitude <= 0.0 { return none }
  southward = hour.cos() * latitude.sin() - declination.tan() * latitude.cos()
  azimuth = pi + hour.sin().atan2(southward)

  (shadow, slant) = (height / altitude.tan(), azimuth - F64(home.facing) * degree)
  (across - shadow * slant.sin(), shadow * slant.cos())
}
