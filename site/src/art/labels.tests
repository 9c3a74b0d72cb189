import ../rules/deal { CatNumber, cat_count, deal }
import ../rules/fit { Mark }
import ../rules/room { Spot }
import ../rules/sun { Home }
import ../rules/track { track_of }
import ./camera { on_floor }
import ./pen { Point }

fn marks_at_every_nap(home: Home) -> List<Mark> {
  track_of(home).map(nap => Mark { minute: nap.minute, spot: nap.spot })
}

fn hourly_marks(home: Home) -> List<Mark> {
  marks_at_every_nap(home).filter(it => it.minute % 60 == 0)
}

// In a wide font, a time is 45 by 11 units and an hour's number is 18 by 10, before their halos.
fn expect_no_clash(times: [TimeLabel], model: Home) {
  hours = hourly_marks(model).filter_map(it => place_hour(on_floor(it.spot), times))
  for index, time in times {
    for other in times[..index] {
      apart = time.box.middle - other.box.middle
      expect apart.x.abs() >= 49.0 or apart.y.abs() >= 15.0
    }

    for hour in hours {
      apart = time.box.middle - hour.middle
      expect apart.x.abs() >= 35.5 or apart.y.abs() >= 14.5
    }
  }
}

test "Miso's 12:00 and 13:00 are side by side over their marks, and every hour has its number" {
  home = deal(1).home
  marks = hourly_marks(home).filter(it => it.minute is 0 | 60)
  times = place_times(marks)
  offsets = times.map(it => it.box.middle - on_floor(it.mark.spot))
  expect offsets.map(it => (it.x.round(), it.y.round())) == [(0.0, -23.0), (-14.0, -23.0)]
  expect hourly_marks(home).all(it => place_hour(on_floor(it.spot), times) is not none)
  expect place_hour(Point(300.0, 400.0), times)?.middle == Point(310.0, 413.0)
}

test "with a mark at every hour of any cat's day, each has its time, and none runs into anything" {
  set_time_limit(120s)
  for number in 1..=cat_count {
    home = deal(number).home
    marks = hourly_marks(home)
    times = place_times(marks)
    expect times.map(it => it.mark) == marks
    expect_no_clash(times, home)
  }
}

test "marks that crowd together, under any model's track, have times that run into nothing" (
  number: CatNumber,
  picks: List<u16>,
  model: Home,
) {
  naps = marks_at_every_nap(deal(number).home)
  times = place_times(picks.map(pick => naps[Int(pick) % naps.size]))
  expect times.size >= min(picks.size, 4)
  expect_no_clash(times, model)
}

test "marks in a corner have their times inside the picture" {
  corner = Mark { minute: 0, spot: Spot { x: each(-200, 200), y: each(0, 320) } }
  times = place_times([corner, corner, corner])
  expect times.size == 3
  expect times.all(it => 23.0 <= it.box.middle.x <= 697.0 and it.box.middle.y <= 473.0)
}
