// The canvas that shows the turtle.
import browser

import ../animation
import ../paint/brush
import ../paint/layout { Frame }
import ../paint/scene { Attention, Picture, Scene, paint_scene }
import ../staging

// Everything that a still picture depends on.
data Inputs { scene: Scene, frame: Frame, attention: Attention? }

pub view SceneCanvas(scene: Scene) {
  live shown = scene
  live captions = scene.reading_order().map(who => scene.people[who].caption)
  live has_people = not @captions.is_empty()
  var attention: Attention? = none
  live turn = if @attention is some(:keys(reached)) { reached } else { 0 }

  fn point(event: PointerEvent) {
    @attention = :pointer(Frame(event.width, event.height).point_at(event.x, event.y))
  }

  fn step(people: Int) {
    if @captions.get(@turn + people) is not none { @attention = :keys(@turn + people) }
  }

  // For someone who has asked for less motion, the picture is only painted when it changes.
  fn animate(canvas: HTMLCanvasElement) {
    var picture = Picture(@shown)
    var painted: Inputs? = none
    var last_frame = await Window.next_frame()
    loop {
      now = await Window.next_frame()
      seconds = min(now - last_frame, 250.0) / 1000.0
      last_frame = now

      frame = Frame(F64(canvas.client_width), F64(canvas.client_height))
      inputs = Inputs { scene: @shown, frame, attention: @attention }
      if animation.prefers_stillness() {
        if painted == inputs { continue }
        picture = Picture(inputs.scene)
      } else {
        picture.advance(inputs.scene, seconds)
      }

      pen = brush.sharp_pen(canvas) else return
      paint_scene(pen, frame, inputs.scene, picture, inputs.attention)
      painted = inputs
    }
  }

  <canvas
    id="turtle"
    role={if @has_people { "slider" } else { "img" }}
    tabindex={if @has_people { some(0) } else { none }}
    aria-label={staging.describe(scene)}
    aria-valuenow={if @has_people { some(@turn) } else { none }}
    aria-valuemax={if @has_people { some(@captions.size - 1) } else { none }}
    aria-valuetext={@captions.get(@turn)}
    on.mount={await animate(element)}
    on.pointermove={point(event)}
    on.pointerdown={point(event)}
    on.pointerleave={if not event.touch { @attention = none }}
    on.focus={if @attention is none { step(0) }}
    on.blur={@attention = none}
    on.keydown.left.prevent={step(-1)}
    on.keydown.right.prevent={step(1)}
  ></canvas>
}
