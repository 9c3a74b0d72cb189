// The proof that the page's clock takes in every nap. Off the clock, even the midnight sun is so
// low that its beam overshoots the floor.
import ./calendar { Minute, days_in_year, earliest, latest }
import ./room { beam_at, nap_at, reach }
import ./sun { Home, Sun, declination, max_latitude, sun_at }

// Whatever the home, no cat naps before the clock starts or after it stops.
pub proof fn clock_takes_in_every_nap(home: Home, minute: Minute) {
  require minute <= earliest or minute >= latest
  claim nap_at(home, minute) is none

  sun_is_low_off_the_clock(home, minute)
  low_sun_gives_no_nap(home, minute)
}

// Whether the sun is down, or no more than about 13 degrees up.
spec fn is_low(sun: Sun) -> Bool {
  is_far_out = 0.45 <= sun.right.abs() <= 4.0 or 0.75 <= sun.ahead.abs() <= 4.0
  sun.up <= 0.0 or (0.0 < sun.up <= 0.23 and is_far_out)
}

proof fn low_sun_gives_no_nap(home: Home, minute: Minute) {
  require is_low(sun_at(home, minute))
  claim nap_at(home, minute) is none

  sun = sun_at(home, minute)
  if beam_at(home, minute) is some(beam) {
    low_beam_is_long(sun.up)
    long_beam_goes_far(-sun.right, 100.0 / sun.up)
    long_beam_goes_far(sun.ahead, 100.0 / sun.up)

    // A cat can be no more than 185 cm to either side, and 305 cm from the window.
    prove beam.x.abs() >= 190 or beam.y.abs() >= 310
  }
}

// The middle of the window is 100 cm above the floor.
proof fn low_beam_is_long(up: F64) {
  require 0.0 < up <= 0.23
  claim 100.0 / up >= 430.0

  prove 100.0 / up >= 100.0 / 0.23
}

spec fn goes_beyond(distance: F64, least: Int) -> Bool {
  rounded = distance.round().to_int(low: -reach, high: reach) else return true
  rounded.abs() >= least
}

proof fn long_beam_goes_far(share: F64, length: F64) {
  require length >= 430.0
  claim if 0.45 <= share.abs() <= 4.0 { goes_beyond(share * length, 190) }
  claim if 0.75 <= share.abs() <= 4.0 { goes_beyond(share * length, 310) }

  prove if 0.45 <= share.abs() <= 4.0 { (share * length).round().abs() >= 190.0 }
  prove if 0.75 <= share.abs() <= 4.0 { (share * length).round().abs() >= 310.0 }
}

data Angle { sin: F64, cos: F64 }

fn angle_of(degrees: F64) -> Angle {
  Angle { sin: degrees.to_radians().sin(), cos: degrees.to_radians().cos() }
}

fn is_on_circle(it: Angle) -> Bool {
  it.sin.abs() <= 1.0
    and it.cos.abs() <= 1.0
    and (it.sin * it.sin + it.cos * it.cos - 1.0).abs() <= 1e-9
}

fn is_latitude(it: Angle) -> Bool { is_on_circle(it) and it.sin.abs() <= 0.94 and it.cos >= 0.34 }
fn is_tropical(it: Angle) -> Bool { is_on_circle(it) and it.sin.abs() <= 0.4 and it.cos >= 0.91 }
fn is_far_from_noon(it: Angle) -> Bool { is_on_circle(it) and it.cos <= -0.49 }

// The prover can't reason about a sine. But each angle has few enough values for it to try them
// all.
proof fn angles_are_in_bounds() {
  claim every it in -max_latitude..=max_latitude { is_latitude(angle_of(F64(it))) }
  claim every it in 0..days_in_year { is_tropical(angle_of(declination(it))) }
  claim every it in 0..360 { is_on_circle(angle_of(F64(it))) }
  claim every it in -720..720 {
    earliest < it < latest or is_far_from_noon(angle_of(F64(it) / 4.0))
  }
}

proof fn sun_is_low_off_the_clock(home: Home, minute: Minute) {
  require minute <= earliest or minute >= latest
  claim is_low(sun_at(home, minute))

  angles_are_in_bounds()
  such_angles_give_a_low_sun(
    angle_of(F64(home.latitude)),
    angle_of(declination(home.day)),
    angle_of(F64(minute) / 4.0),
    angle_of(F64(home.facing)),
  )
}

// This has the sums of `sun_at`, for any sines and cosines that are in bounds.
proof fn such_angles_give_a_low_sun(latitude: Angle, overhead: Angle, turn: Angle, facing: Angle) {
  require is_latitude(latitude), is_tropical(overhead), is_far_from_noon(turn), is_on_circle(facing)

  spec east = -overhead.cos * turn.sin
  spec north = latitude.cos * overhead.sin - latitude.sin * overhead.cos * turn.cos
  spec up = latitude.sin * overhead.sin + latitude.cos * overhead.cos * turn.cos
  spec right = east * facing.cos - north * facing.sin
  spec ahead = east * facing.sin + north * facing.cos
  claim is_low(Sun { right, ahead, up })

  // The sun's direction is a unit vector. So if little of it is upward, most of it is level.
  prove up <= 0.23, (east * east + north * north + up * up - 1.0).abs() <= 1e-3
  if up > 0.0 { turning_keeps_length(east, north, up, facing) }
}

proof fn turning_keeps_length(east: F64, north: F64, up: F64, facing: Angle) {
  require is_on_circle(facing), east.abs() <= 1.01, north.abs() <= 1.5, 0.0 < up <= 0.23
  require (east * east + north * north + up * up - 1.0).abs() <= 1e-3

  spec right = east * facing.cos - north * facing.sin
  spec ahead = east * facing.sin + north * facing.cos
  claim is_low(Sun { right, ahead, up })

  prove right.abs() <= 4.0, ahead.abs() <= 4.0, right * right + ahead * ahead >= 0.9
}
