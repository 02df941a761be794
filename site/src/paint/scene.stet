// The whole picture: what it should show, how it eases there, and the order it's painted in.
import browser

import ../rules/city { Era, Street }
import ../rules/laws { Law }
import ./brush { Pen, Point, line, mix, paper, placed, plaque }
import ./layout { Frame, flood_line, high_shell_y, sea_level, shell_middle, street_y }
import ./town
import ./turtle
import ./weather { Hour, Light }

pub data Scene { era: Era, hour: Hour, laws: List<Law> = [], has_dived: Bool = false }

// The picture as it stands on its way to a Scene. `depth` is how far up the shell the water is.
pub data Picture { light: Light, depth: F64, time: F64 = 0.0 }

fn Scene.depth(self) -> F64 {
  if @has_dived { sea_level - flood_line(@era) } else { 0.0 }
}

pub fn Picture.new(scene: Scene) -> Picture {
  Picture { light: Light(scene.hour), depth: scene.depth() }
}

pub fn Picture.advance(edit self, scene: Scene, seconds: F64) {
  @time += seconds
  @light = @light.toward(Light(scene.hour), min(seconds * 2.0, 1.0))
  @depth = mix(@depth, scene.depth(), min(seconds * 1.3, 1.0))
}

// The eye follows the turtle halfway down, so she sinks by half the depth and the sea rises by
// half.
fn Picture.sunk(self) -> F64 { @depth / 2.0 + 2.5 * (@time * 0.7).sin() }

fn Picture.surface(self) -> F64 { sea_level - @depth / 2.0 }

pub fn paint_scene(pen: Pen, frame: Frame, scene: Scene, picture: Picture) {
  (light, time, surface) = (picture.light, picture.time, picture.surface())
  pen.scale(frame.scale, frame.scale)
  pen.translate(-frame.left, -frame.top)
  weather.paint_sky(pen, frame, light, surface, time)
  placed(pen, 0.0, picture.sunk(), () => {
    turtle.paint_turtle(pen, time)
    town.paint_town(pen, scene.laws, light.dark, time)
  })

  weather.paint_sea(pen, frame, light, surface, time)
  weather.paint_rain(pen, frame, light, surface, time)
  placed(pen, 0.0, picture.sunk(), () => {
    if not scene.has_dived { paint_flood_line(pen, frame, scene.era) }
    paint_street_names(pen, frame)
  })
}

fn paint_flood_line(pen: Pen, frame: Frame, era: Era) {
  (y, size) = (flood_line(era), frame.text_size())
  pen.set_line_dash([9.0, 9.0])
  line(pen, "#9fe8ff", 2.5, "M{frame.left} {y}H{frame.right}")
  pen.set_line_dash([0.0; 0])
  at = Point { x: layout.width - size * 4.4, y: y - size * 1.1 }
  plaque(pen, "the flood’s reach", at, size, "rgb(10 40 62 / 0.8)", "#c9f2ff")
}

fn paint_street_names(pen: Pen, frame: Frame) {
  (size, plate) = (frame.text_size(), "rgb(42 30 22 / 0.88)")
  for street in Street.all {
    at = Point { x: shell_middle, y: street_y(street.level) + size * 0.8 }
    plaque(pen, street.title, at, size, plate, paper)
  }

  at = Point { x: shell_middle, y: high_shell_y + size * 0.8 }
  plaque(pen, "the high shell", at, size, plate, paper)
}
