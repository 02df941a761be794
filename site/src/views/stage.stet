// The canvas that shows the turtle.
import browser

import ../paint/brush { Point }
import ../paint/layout { Frame }
import ../paint/scene { Picture, Scene, paint_scene }
import ../session
import ../staging

// Everything that a still picture depends on.
data Inputs { scene: Scene, frame: Frame, pointer: Point? }

pub view Stage(scene: Scene) {
  live shown = scene
  var pointer: Point? = none

  fn point(event: PointerEvent) {
    @pointer = Frame(event.width, event.height).point_at(event.x, event.y)
  }

  // For someone who has asked for less motion, the picture is only painted when it changes.
  fn animate(canvas: HTMLCanvasElement) {
    var picture = Picture(@shown)
    var painted: Inputs? = none
    var last_frame = await Window.next_frame()
    loop {
      now = await Window.next_frame()
      seconds = min(now - last_frame, 250.0) / 1000.0
      last_frame = now

      frame = Frame(F64(canvas.client_width), F64(canvas.client_height))
      inputs = Inputs { scene: @shown, frame, pointer: @pointer }
      if session.prefers_stillness() {
        if painted == inputs { continue }
        picture = Picture(inputs.scene)
      } else {
        picture.advance(inputs.scene, seconds)
      }

      pen = brush.sharp_pen(canvas) else return
      paint_scene(pen, frame, inputs.scene, picture, inputs.pointer)
      painted = inputs
    }
  }

  <canvas
    id="turtle"
    role="img"
    aria-label={staging.describe(scene)}
    on.mount={await animate(element)}
    on.pointermove={point(event)}
    on.pointerdown={point(event)}
    on.pointerleave={@pointer = none}
  ></canvas>
}
