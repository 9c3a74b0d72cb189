// The half of the page where the player tries out homes.
import icons { Icon }
import ../art/labels { place_times }
import ../art/model_room { ModelRoom, paint_model_room }
import ../dials
import ../game
import ../rules/calendar { clock_text }
import ../rules/room { nap_at }
import ../rules/sun { sun_at }
import ./dial_board { DialBoard }
import ./picture { Picture }

pub view Model() {
  live times = place_times(game.marks)
  live scene = ModelRoom {
    home: dials.home,
    minute: game.minute,
    marks: game.marks,
    times: @times,
    pinned_mark: dials.pinned_mark,
  }

  <section class="pane" aria-label="Model">
    <div class="stage model">
      <Picture
        scene={@scene}
        aria-label="The model room"
        on.paint={paint_model_room(value, @scene)}
      />
      <p class="tag"><b>"Model at {clock_text(@scene.minute)}"</b>" {describe(@scene)}"</p>
      if @scene.pinned_mark is some(mark) {
        <p class="pin-tag"><Icon name={icons.pin}/>"{clock_text(mark.minute)} is pinned"</p>
      }
    </div>
    <DialBoard/>
  </section>
}

fn describe(scene: ModelRoom) -> Text {
  sun = sun_at(scene.home, scene.minute)
  if nap_at(scene.home, scene.minute) is some(spot) { return "Sunbeam on {spot.tile_name()}" }
  if sun.up <= 0.0 { return "The sun is down" }
  if sun.ahead <= 0.0 { "The sun is behind the house" } else { "The beam is against a wall" }
}
