import browser
import ../art/pen { Point }

// Once a finger has gone this many pixels, a browser has made up its mind whether to scroll.
const slop = 16.0

// A finger that may yet scroll the page. `offered` is the setting that the browser would make.
// One that `is_braking` came down to stop the page from coasting, and so isn't a tap.
data Finger { start: Point, is_braking: Bool, offered: Int? = none }

// A range input that a touch sets only by a tap, or by a drag along it. Left to itself, a browser
// sets one as the finger lands, before it knows whether that's the start of a scroll.
pub view Range(setting: Int, on.set: Int, ...input) {
  var finger: Finger? = none

  fn offer(value: Int) {
    if edit @finger is some(it) { it.offered = value } else { on.set(value) }
  }

  fn accept() {
    if @finger.take()?.offered is some(value) { on.set(value) }
  }

  fn land(event: TouchEvent) {
    touch = event.changed_touches.first() else return

    // A browser won't let a touch be canceled while the page is scrolling.
    start = Point(touch.client_x, touch.client_y)
    @finger = Finger { start, is_braking: not event.cancelable }
  }

  // A touch's own events last until it lifts. Its pointer's stop as soon as the page scrolls.
  fn follow_touches(element: HTMLElement) {
    element.on_touchstart(event => land(event), passive: false)
    element.on_touchend(_ => @finger = none)
    element.on_touchcancel(_ => @finger = none)
  }

  <input
    type="range"
    style.touch-action="pan-y"
    value={setting}
    on.mount={follow_touches(element)}
    on.input={offer(value)}
    on.pointermove={
      gone = Point(event.client_x, event.client_y) - (@finger else return).start
      if gone.x.abs() > max(gone.y.abs(), slop) { accept() }
    }
    on.pointerup={if @finger is some(it) and not it.is_braking { accept() }}
    ...
  />
}
