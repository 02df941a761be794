// The sky and the sea. A life is painted as one day, and the laws are written the night before.
import browser

import ./brush { Pen, Rgb, box, disc, glow, line, mix, oval, rgb, scatter, shape }
import ./layout { Frame }

pub table Hour | zenith: Int | horizon: Int | sea: Int | dark: F64 | sun_x: F64 | sun_y: F64 {
  night        | 0x0d1636    | 0x3d5a8a     | 0x1b5577 | 1.0       | 850.0      | 150.0
  dawn         | 0x6d8fc4    | 0xffd6b0     | 0x3f97a8 | 0.1       | 70.0       | 330.0
  noon         | 0x4d9fdb    | 0xd5f0f2     | 0x239db0 | 0.0       | 190.0      | 130.0
  afternoon    | 0x5b8fc0    | 0xffe3a1     | 0x2a8f9f | 0.0       | 820.0      | 210.0
  storm        | 0x2b3446    | 0x7d8c96     | 0x24606e | 0.55      | 900.0      | 340.0
  dusk         | 0x2e2a5c    | 0xf29e78     | 0x27698a | 0.6       | 890.0      | 380.0
}

// The light at some point between two hours.
pub data Light { zenith: Rgb, horizon: Rgb, sea: Rgb, dark: F64, rain: F64, sun_x: F64, sun_y: F64 }

pub fn Light.new(hour: Hour) -> Light {
  Light {
    zenith: rgb(hour.zenith),
    horizon: rgb(hour.horizon),
    sea: rgb(hour.sea),
    dark: hour.dark,
    rain: if hour == :storm { 1.0 } else { 0.0 },
    sun_x: hour.sun_x,
    sun_y: hour.sun_y,
  }
}

pub fn Light.toward(self, other: Light, part: F64) -> Light {
  Light {
    zenith: @zenith.toward(other.zenith, part),
    horizon: @horizon.toward(other.horizon, part),
    sea: @sea.toward(other.sea, part),
    dark: mix(@dark, other.dark, part),
    rain: mix(@rain, other.rain, part),
    sun_x: mix(@sun_x, other.sun_x, part),
    sun_y: mix(@sun_y, other.sun_y, part),
  }
}

pub fn paint_sky(pen: Pen, frame: Frame, light: Light, surface: F64, time: F64) {
  sky = pen.create_linear_gradient(0, frame.top, 0, surface)
  sky.add_color_stop(0, light.zenith.css())
  sky.add_color_stop(1, light.horizon.css())
  pen.fill_style = sky
  pen.fill_rect(frame.left, frame.top, frame.right - frame.left, frame.bottom - frame.top)

  clear = 1.0 - light.rain
  for star in 0..90 {
    x = mix(frame.left, frame.right, scatter(star, 1))
    y = mix(frame.top, surface - 120.0, scatter(star, 2))
    twinkle = 0.65 + 0.35 * (time * 1.5 + F64(star)).sin()
    color = rgb(0xffffff).css(alpha: light.dark * light.dark * clear * twinkle)
    disc(pen, color, x, y, 0.7 + 1.1 * scatter(star, 3))
  }

  glow(pen, rgb(0xfff2c8), light.sun_x, light.sun_y, 170.0, 0.4 * clear)
  disc(pen, rgb(0xfff6dc).css(alpha: clear), light.sun_x, light.sun_y, 34.0)
  paint_clouds(pen, frame, light, time)
  box(pen, light.sea.css(), frame.left, surface - 16.0, frame.right - frame.left, frame.bottom)
}

fn paint_clouds(pen: Pen, frame: Frame, light: Light, time: F64) {
  color = rgb(0xffffff).toward(light.zenith, light.dark * 0.75).css(alpha: 0.3)
  span = frame.right - frame.left + 500.0
  for cloud in 0..7 {
    x = frame.right + 250.0 - (span * scatter(cloud, 4) + time * (4.0 + F64(cloud))) % span
    y = mix(frame.top + 110.0, 380.0, scatter(cloud, 5))
    size = (60.0 + 50.0 * scatter(cloud, 6)) * (1.0 + light.rain)
    oval(pen, color, x, y, size, size * 0.12)
    oval(pen, color, x + size * 0.35, y - size * 0.1, size * 0.55, size * 0.12)
  }
}

// The water in front of the turtle, which is clear enough to show the flooded streets.
pub fn paint_sea(pen: Pen, frame: Frame, light: Light, surface: F64, time: F64) {
  swell = 3.0 + 4.0 * light.rain
  water = pen.create_linear_gradient(0, surface, 0, max(frame.bottom, surface + 330.0))
  water.add_color_stop(0, light.sea.css(alpha: 0.5))
  water.add_color_stop(1, light.sea.toward(rgb(0x04121f), 0.8).css(alpha: 0.92))
  pen.begin_path()
  pen.move_to(frame.left - 20.0, frame.bottom + 20.0)
  for step in 0..=80 {
    x = mix(frame.left - 20.0, frame.right + 20.0, F64(step) / 80.0)
    pen.line_to(x, surface + swell * wave(x, time))
  }

  pen.line_to(frame.right + 20.0, frame.bottom + 20.0)
  pen.fill_style = water
  pen.fill()
  pen.stroke_style = "rgb(235 250 255 / 0.55)"
  pen.line_width = 2
  pen.stroke()
  paint_fish(pen, frame, time)
}

// The height of the water, from -1 to 1.
pub fn wave(x: F64, time: F64) -> F64 {
  0.6 * (x / 37.0 + time * 1.3).sin() + 0.4 * (x / 83.0 - time * 0.8).sin()
}

fn paint_fish(pen: Pen, frame: Frame, time: F64) {
  span = frame.right - frame.left + 80.0
  for fish in 0..16 {
    x = frame.right + 40.0 - (span * scatter(fish, 7) + time * (14.0 + F64(fish))) % span
    y = mix(680.0, frame.bottom, scatter(fish, 8)) + 4.0 * (time + F64(fish)).sin()
    shape(pen, "rgb(190 230 235 / 0.22)", "M{x} {y}q8 -7 17 0l6 -4v8l-6 -4q-9 7 -17 0")
  }
}

pub fn paint_rain(pen: Pen, frame: Frame, light: Light, surface: F64, time: F64) {
  if light.rain < 0.05 { return }

  var streaks = ""
  for drop in 0..90 {
    fall = (scatter(drop, 9) + time * 0.9) % 1.0
    x = mix(frame.left, frame.right + 120.0, scatter(drop, 10)) - 120.0 * fall
    streaks.add("M{x} {mix(frame.top, surface - 16.0, fall)}l-4 18")
  }

  line(pen, rgb(0xdfeaf2).css(alpha: 0.3 * light.rain), 1.2, streaks)
}
