// The canvas that shows the turtle.
import browser

import ../paint/brush
import ../paint/layout { Frame }
import ../paint/scene { Picture, Scene, paint_scene }

pub view Stage(scene: Scene) {
  live shown = scene

  fn animate(canvas: HTMLCanvasElement) {
    var picture = Picture(@shown)
    var last_frame = await Window.next_frame()
    loop {
      if brush.sharp_pen(canvas) is some(pen) {
        frame = Frame(F64(canvas.client_width), F64(canvas.client_height))
        paint_scene(pen, frame, @shown, picture)
      }

      now = await Window.next_frame()
      picture.advance(@shown, min(now - last_frame, 250.0) / 1000.0)
      last_frame = now
    }
  }

  <canvas
    id="turtle"
    role="img"
    aria-label="A city on the shell of a swimming turtle"
    on.mount={await animate(element)}
  ></canvas>
}
