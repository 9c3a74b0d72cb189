// The navigator's chart, which shows the homes that fit the marks and that no clue has ruled out.
// That takes two steps: `candidates` is the slow search, which needs only the marks, and `chart_of`
// sifts what it found.
import ./calendar { Day, days_in_year, june_solstice }
import ./case { Case }
import ./fit { Candidate, Mark, widest_gap }
import ./room { beam_at, nap_at }
import ./ruled_out { empty_minutes, extra_nap, is_ruled_out, is_ruled_out_by_snapshot }
import ./sun { Home, Latitude, max_latitude }

pub const widest_charted_gap = 12

// An empty chart says why: either no home fits the marks, or each one that does is ruled out.
pub data Chart { shown: List<Candidate>, has_any_fit: Bool }

// Turning the window swings every beam about the window's foot. So the best turn is the mean angle
// between the beams and their marks, with the long ones counting for more.
fn turned_to_fit(latitude: Latitude, day: Day, marks: [Mark]) -> Home? {
  var sine = 0, cosine = 0
  for mark in marks {
    beam = try beam_at(Home { latitude, day, facing: 0 }, mark.minute)
    sine += mark.spot.x * beam.y - mark.spot.y * beam.x
    cosine += mark.spot.x * beam.x + mark.spot.y * beam.y
  }

  turn = try F64(sine).atan2(F64(cosine)).to_degrees().round().to_int()
  Home { latitude, day, facing: turn.floor_mod(360) }
}

// This and the claims below give their numbers afresh, so that a slip in a constant can't pass
// unnoticed. The widest gap is 12 cm, the dial ends at 70°, and days 171 to 353 are 21 June to 20
// December.
spec fn belongs_on_chart(candidate: Candidate, marks: [Mark]) -> Bool {
  widest_gap(candidate.home, marks) == candidate.gap and candidate.gap <= 12
}

// Whether this latitude and day are among those found, if they come within 12 cm once turned.
spec fn is_charted(found: [Candidate], latitude: Latitude, day: Day, marks: [Mark]) -> Bool {
  home = turned_to_fit(latitude, day, marks) else return true
  widest = widest_gap(home, marks) else return true
  widest > 12 or found.has(Candidate { home, gap: widest })
}

// The homes that come near to explaining the marks, best first. Only the half year after the June
// solstice is searched, since each day in it stands for its twin too.
pub fn candidates(marks: [Mark]) -> List<Candidate> {
  claim every it in result { belongs_on_chart(it, marks) }
  claim every index in 1..result.size { result[index - 1].gap <= result[index].gap }

  // None is left out, at any latitude or on any day from 21 June to 20 December.
  claim every latitude in -70..=70 {
    every day in 171..=353 { is_charted(result, latitude, day, marks) }
  }

  var found = List<Candidate>()
  for latitude in -max_latitude..=max_latitude {
    invariant every it in found { belongs_on_chart(it, marks) }
    invariant every done in -max_latitude..latitude {
      every day in 171..=353 { is_charted(found, done, day, marks) }
    }

    for day in june_solstice..=june_solstice + days_in_year / 2 {
      invariant every done in -max_latitude..latitude {
        every it in 171..=353 { is_charted(found, done, it, marks) }
      }

      invariant every it in 171..day { is_charted(found, latitude, it, marks) }

      home = turned_to_fit(latitude, day, marks) else continue
      widest = widest_gap(home, marks) else continue
      if widest <= widest_charted_gap { found.push(Candidate { home, gap: widest }) }
    }
  }

  found.sorted_by(candidate => candidate.gap)
}

pub fn chart_of(found: [Candidate], home: Home, case: Case) -> Chart {
  empty = empty_minutes(home, case)
  shown = found.filter(it => not case.has_refused(it.home) and extra_nap(it.home, empty) is none)
  Chart { shown, has_any_fit: not found.is_empty() }
}

// The chart shows each home that fits the marks, unless a snapshot or a wrong answer rules it out.
pub proof fn chart_heeds_the_clues(home: Home, case: Case, found: [Candidate]) {
  claim chart_of(found, home, case).shown
    == found.filter(it => not is_ruled_out(home, case, it.home))

  empty = empty_minutes(home, case)
  prove every it in found {
    (extra_nap(it.home, empty) is none) == not is_ruled_out_by_snapshot(home, case, it.home)
  }
}

// The chart gives nothing away: two homes that the snapshots can't tell apart get the same one.
pub proof fn chart_keeps_the_secret(home: Home, other: Home, case: Case, found: [Candidate]) {
  require every it in case.snapshots { nap_at(home, it.minute) == nap_at(other, it.minute) }
  claim chart_of(found, home, case) == chart_of(found, other, case)

  // Each chart is `found` less what's ruled out, and both homes rule out the same.
  chart_heeds_the_clues(home, case, found)
  chart_heeds_the_clues(other, case, found)
  prove every it in found {
    is_ruled_out(home, case, it.home) == is_ruled_out(other, case, it.home)
  }
}
