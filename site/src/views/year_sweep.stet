// A year of naps, which plays once by itself and can then be wound back and forth.
import icons { Icon }
import ../art/year_of_naps { paint_parade, paint_strip, strip_height }
import ../game
import ../rules/calendar { Day, date_text, days_in_year }
import ../rules/year { total_hours, year_of }
import ./picture { Picture }
import ./range { Range }

const last_day = days_in_year - 1
const milliseconds_a_day = 45.0

pub view YearSweep() {
  var is_playing = not Window.matches_media("(prefers-reduced-motion: reduce)")
  var today: Day = if @is_playing { 0 } else { last_day }
  live days = year_of(game.puzzle.home)
  live minutes = @days[@today].minutes()

  task sweep {
    run while @is_playing

    var position = F64(@today), last_frame = await Window.next_frame()
    while @today < last_day {
      now = await Window.next_frame()

      // A hidden tab gets no frames, so a long gap counts as a short one.
      position += min(now - last_frame, 250.0) / milliseconds_a_day
      last_frame = now
      @today = position.to_int_clamped(low: 0, high: last_day)
    }

    @is_playing = false
  }

  fn play_or_pause() {
    if @today == last_day { @today = 0 }
    @is_playing = not @is_playing
  }

  <div class="stage parade">
    <Picture
      scene={@today}
      aria-label="A year of naps"
      on.paint={paint_parade(value, game.puzzle, @days, @today)}
    />
    <p class="tag">
      <b>{date_text(@today)}</b>
      if @minutes == 0 {
        " No naps today"
      } else {
        " {@minutes / 60} h {@minutes % 60} min of naps"
      }
    </p>
  </div>
  <div class="player">
    <button
      class="icon"
      aria-label={if @is_playing { "Pause" } else { "Play" }}
      on.click={play_or_pause()}
    >
      <Icon name={if @is_playing { icons.pause } else { icons.play }}/>
    </button>
    <div class="strip">
      <Picture
        scene={@today}
        height={strip_height}
        aria-label="The hours of each day's naps"
        on.paint={paint_strip(value, @days, @today)}
      />
      <Range
        class="winder"
        aria-label="Day of the year"
        aria-valuetext={date_text(@today)}
        max={last_day}
        setting={@today}
        on.set={
          @today = value
          @is_playing = false
        }
      />
    </div>
    <p class="reading total">
      <small>"Naps in a year"</small>" "<b>"{total_hours(@days).with_commas()} h"</b>
    </p>
  </div>
}
