// A year of naps in one room, under a sky that never has a cloud.
import ./calendar { Day, days_in_year }
import ./sun { Home }
import ./track { Nap, stretches_of }
import ./words { Season, season_of }

pub data DayOfNaps { day: Day, season: Season, stretches: List<List<Nap>> }

pub fn DayOfNaps.minutes(self) -> Int { @stretches.sum(stretch => stretch.size) }

pub fn DayOfNaps.on_the_hour(self) -> List<Nap> {
  @stretches.flat_map(stretch => stretch.filter(nap => nap.minute % 60 == 0))
}

pub fn year_of(home: Home) -> List<DayOfNaps> {
  claim result.size == 365
  claim every day in 0..365 {
    result[day].day == day and result[day].stretches == stretches_of(Home { ..home, day })
  }

  List.filled_by(days_in_year, day => {
    then = Home { ..home, day }
    DayOfNaps { day, season: season_of(then), stretches: stretches_of(then) }
  })
}

pub fn total_hours(year: [DayOfNaps]) -> Int { (year.sum(day => day.minutes()) + 30) / 60 }

test "an Arctic cat has no naps in winter" {
  year = year_of(Home { latitude: 70, day: 89, facing: 180 })
  expect year.all(day => day.season != :winter or day.minutes() == 0)
  expect year[171].on_the_hour().map(nap => nap.minute / 60) == [-4, -3, -2, -1, 0, 1, 2, 3, 4]
}
