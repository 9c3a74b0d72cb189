// The second half of a double click or tap was aimed at whatever the first half hit. If the first
// has closed a dialog or scrolled the page, something else is there by then, and mustn't hear it.
// Stet sees to that for buttons, but not for what acts as soon as it's pressed, as a dial does.
import browser
import ./art/pen { Point }

const longest_pause = 500ms

// A finger doesn't come down on quite the same pixel twice.
const furthest_slip = 30.0

data Press { place: Point, hit: Element? }

var last: Press? = none
var is_dropping = false

// An icon counts as its button, since a press may swap it for another.
fn thing_at(place: Point) -> Element? {
  element = try document.element_from_point(place.x, place.y)
  element.closest("button") else element
}

// The pause counts from the next frame, since a second press has to wait while the page is busy.
action remember(place: Point) {
  restart if running

  @last = Press { place, hit: thing_at(place) }
  _ = await Window.next_frame()
  await sleep(longest_pause)
  @last = none
}

fn is_misplaced(event: browser.PointerEvent) -> Bool {
  first = @last else return false
  (event.client_x - first.place.x).hypot(event.client_y - first.place.y) <= furthest_slip
    and thing_at(first.place) != first.hit
}

fn drop(event: Event) {
  event.prevent_default()
  event.stop_propagation()
}

// These listen on the way down from the window, so they come before any of the page's handlers.
task drop_misplaced_presses {
  window.on_pointerdown(event => {
    @is_dropping = is_misplaced(event)
    if @is_dropping { drop(event) }
  }, capture: true)

  window.on_pointerup(event => {
    if @is_dropping { drop(event) } else { remember(Point(event.client_x, event.client_y)) }
  }, capture: true)

  // A click that's made by a key has a count of 0.
  window.on_click(event => if @is_dropping and event.detail > 0 { drop(event) }, capture: true)
}
