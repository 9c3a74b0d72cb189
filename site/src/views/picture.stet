import browser
import ../art/camera
import ../art/pen { Pen, Point }

// A canvas that's painted again whenever its scene changes, and when the browser hands it back
// blank after its graphics have restarted. It's the size of a room unless it's given another, and
// has `sharpness` pixels across each unit of that size.
pub view Picture<T: Equal + Copy + Owned>(
  scene: T,
  width: F64 = camera.width,
  height: F64 = camera.height,
  sharpness: F64 = 2.0,
  on.paint: Pen,
  ...canvas,
) {
  var pen: Pen? = none
  var restorations = 0

  task repaint {
    restart on scene, @pen is none, @restorations

    context = @pen else return
    context.set_transform(sharpness, 0, 0, sharpness, 0, 0)
    context.clear_rect(0, 0, width, height)
    context.line_cap = :round
    context.line_join = :round
    on.paint(context)
  }

  <canvas
    role="img"
    width={width * sharpness}
    height={height * sharpness}
    on.mount={
      @pen = element.get_context("2d")
      element.on_contextrestored(_ => @restorations += 1)
    }
    ...
  ></canvas>
}

// Where the pointer is in a picture that's `width` across, however large it's shown.
pub fn pointer_in(event: PointerEvent, width: F64) -> Point {
  Point(event.x, event.y) * (width / event.width)
}
