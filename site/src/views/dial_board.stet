// The model's dials. Each is a picture to drag, with a slider for the keyboard and for fine steps.
import ../art/pen { Pen, Point }
import ../art/wheels { bearing_at, day_at, paint_compass, paint_year_wheel }
import ../art/world { latitude_at, paint_latitude }
import ../dials
import ../game
import ../rules/calendar { date_text, days_in_year }
import ../rules/cities { nearest_city }
import ../rules/fit { is_snug, widest_gap }
import ../rules/sun { max_latitude }
import ../rules/words { bearing_text, latitude_text, season_of }
import ./picture { Picture }
import ./slider { Slider }

pub view DialBoard() {
  <div class="dials">
    <LatitudeDial/>
    <DateDial/>
    <WindowDial/>
  </div>
}

view LatitudeDial() {
  live reading = latitude_text(dials.home.latitude)
  live city = if game.case.is_open() { nearest_city(dials.home.latitude) } else { game.puzzle.city }

  <div class="dial latitude">
    <div class="readings">
      <p class="reading"><small>"Latitude"</small>" "<b>{@reading}</b></p>
      if dials.pinned_mark is not none { <WidestGap/> }
    </div>
    <Face
      width={world.width}
      on.paint={paint_latitude(value, dials.home, @city, dials.latitudes)}
      on.turn={dials.set_latitude(latitude_at(value))}
    />
    <Slider
      label="Latitude"
      reading={@reading}
      setting={dials.home.latitude}
      low={-max_latitude}
      high={max_latitude}
      less="A degree south"
      more="A degree north"
      on.set={dials.set_latitude(value)}
      on.step={dials.step_latitude(value)}
    />
  </div>
}

// The album has each mark's gap, but it's often off a phone's screen.
view WidestGap() {
  <p class="reading widest" class.snug={is_snug(dials.home, game.marks)}>
    <small>"Widest gap"</small>" "
    <strong>
      if widest_gap(dials.home, game.marks) is some(length) { "{length} cm" } else { "far off" }
    </strong>
  </p>
}

view DateDial() {
  live reading = date_text(dials.home.day)

  <div class="dial date">
    <p class="reading">
      <small>"Date, in {season_of(dials.home).name}"</small>" "<b>{@reading}</b>
    </p>
    <Face
      on.paint={paint_year_wheel(value, dials.home, dials.days)}
      on.turn={dials.set_day(day_at(value))}
    />
    <Slider
      label="Date"
      reading={@reading}
      setting={dials.home.day}
      low={0}
      high={days_in_year - 1}
      less="A day earlier"
      more="A day later"
      keys_wrap={dials.date_keys_wrap}
      on.set={dials.set_day(value)}
      on.step={dials.step_day(value)}
    />
  </div>
}

view WindowDial() {
  live reading = bearing_text(dials.home.facing)

  <div class="dial window">
    <p class="reading"><small>"Window faces"</small>" "<b>{@reading}</b></p>
    <Face
      on.paint={paint_compass(value, dials.home, game.minute)}
      on.turn={dials.set_facing(bearing_at(value))}
    />
    <Slider
      label="Window direction"
      reading={@reading}
      setting={dials.home.facing}
      low={0}
      high={359}
      less="Turn left"
      more="Turn right"
      on.set={dials.set_facing(value)}
      on.step={dials.step_facing(value)}
    />
  </div>
}

// `corner` is where the face was on the screen when the pointer took hold of it. A drag is measured
// from there, so that the dial doesn't turn if the page scrolls under the pointer.
data Grip { pointer: Int, corner: Point }

view Face(width: F64 = wheels.size, on.paint: Pen, on.turn: Point) {
  var grip: Grip? = none

  fn follow(event: PointerEvent) {
    if @grip is some(grip) and grip.pointer == event.id {
      on.turn((Point(event.client_x, event.client_y) - grip.corner) * (width / event.width))
    }
  }

  <div
    class="face"
    on.pointerdown={
      if event.button != 0 { return }
      corner = Point(event.client_x - event.x, event.client_y - event.y)
      @grip = Grip { pointer: event.id, corner }
      follow(event)
    }
    on.pointermove={follow(event)}
    on.pointerup={@grip = none}
    on.pointercancel={@grip = none}
  >
    <Picture
      scene={(dials.home, dials.pinned_mark, game.minute, game.case.is_open())}
      width={width}
      height={wheels.size}
      sharpness={3.0}
      aria-hidden="true"
      on.paint={on.paint(value)}
    />
  </div>
}
