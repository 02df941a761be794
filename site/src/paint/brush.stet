// Colors, and the few strokes that every picture is made of.
import browser
import math { tau }

pub type Pen = CanvasRenderingContext2D

pub const serif = `"Iowan Old Style", "Palatino Linotype", Palatino, Georgia, serif`
pub const ink = "#2a2433"
pub const paper = "#fbf3e2"
pub const gold = "#ffcf5c"

pub data Point { x: F64, y: F64 }
pub data Rgb { red: F64, green: F64, blue: F64 }

pub fn mix(from: F64, to: F64, part: F64) -> F64 { from + (to - from) * part }

pub fn Point.toward(self, other: Point, part: F64) -> Point {
  Point { x: mix(@x, other.x, part), y: mix(@y, other.y, part) }
}

pub fn Point.distance_to(self, other: Point) -> F64 { (@x - other.x).hypot(@y - other.y) }

pub fn rgb(hex: Int) -> Rgb {
  Rgb { red: F64(hex >> 16), green: F64((hex >> 8) & 255), blue: F64(hex & 255) }
}

pub fn Rgb.toward(self, other: Rgb, part: F64) -> Rgb {
  Rgb {
    red: mix(@red, other.red, part),
    green: mix(@green, other.green, part),
    blue: mix(@blue, other.blue, part),
  }
}

pub fn Rgb.css(self, alpha: F64 = 1.0) -> Text {
  "rgb({@red.round()} {@green.round()} {@blue.round()} / {alpha})"
}

// A number from 0 to 1 that looks random, and is the same in every frame.
pub fn scatter(index: Int, salt: Int) -> F64 {
  wobble = (F64(index) * 127.1 + F64(salt) * 311.7).sin() * 43758.5453
  wobble - wobble.floor()
}

pub fn box(pen: Pen, color: Str, x: F64, y: F64, width: F64, height: F64) {
  pen.fill_style = color
  pen.fill_rect(x, y, width, height)
}

pub fn oval(pen: Pen, color: Str, x: F64, y: F64, across: F64, down: F64) {
  pen.fill_style = color
  pen.begin_path()
  pen.ellipse(x, y, across, down, 0, 0, tau)
  pen.fill()
}

pub fn disc(pen: Pen, color: Str, x: F64, y: F64, radius: F64) {
  oval(pen, color, x, y, radius, radius)
}

// `path` is written as in SVG.
pub fn shape(pen: Pen, color: Str, path: Str) {
  pen.fill_style = color
  pen.fill(Path2D(path), :nonzero)
}

pub fn line(pen: Pen, color: Str, width: F64, path: Str) {
  pen.stroke_style = color
  pen.line_width = width
  pen.line_cap = :round
  pen.line_join = :round
  pen.stroke(Path2D(path))
}

pub fn glow(pen: Pen, color: Rgb, x: F64, y: F64, radius: F64, strength: F64) {
  light = pen.create_radial_gradient(x, y, 0, x, y, radius)
  light.add_color_stop(0, color.css(alpha: strength))
  light.add_color_stop(1, color.css(alpha: 0.0))
  pen.fill_style = light
  pen.fill_rect(x - radius, y - radius, 2.0 * radius, 2.0 * radius)
}

pub fn plaque_height(size: F64) -> F64 { size * 1.36 }

// This also leaves the pen with the plaque's font.
pub fn plaque_width(pen: Pen, words: Str, size: F64) -> F64 {
  pen.font = "600 {size}px {serif}"
  pen.measure_text(words).width + size
}

// Words on a rounded plate, centered on the point.
pub fn plaque(pen: Pen, words: Str, at: Point, size: F64, plate: Str, letters: Str) {
  (width, height) = (plaque_width(pen, words, size), plaque_height(size))
  pen.fill_style = plate
  pen.begin_path()
  pen.round_rect(at.x - width / 2.0, at.y - height / 2.0, width, height, size * 0.4)
  pen.fill()
  pen.fill_style = letters
  pen.text_align = :center
  pen.text_baseline = :middle
  pen.fill_text(words, at.x, at.y + size * 0.05)
}

// Runs `paint` with the origin moved to the point.
pub fn placed(pen: Pen, x: F64, y: F64, paint: fn()) {
  pen.save()
  pen.translate(x, y)
  paint()
  pen.restore()
}

// Gives the canvas one pixel for each of the screen's, and returns a pen that counts in CSS pixels.
pub fn sharp_pen(canvas: HTMLCanvasElement) -> Pen? {
  ratio = min(window.device_pixel_ratio, 2.0)
  width = (F64(canvas.client_width) * ratio).round().to_int_clamped(1, 8192)
  height = (F64(canvas.client_height) * ratio).round().to_int_clamped(1, 8192)
  if canvas.width != width or canvas.height != height {
    canvas.width = width
    canvas.height = height
  }

  pen = try canvas.get_context("2d")
  pen.set_transform(ratio, 0, 0, ratio, 0, 0)
  pen
}

// Wipes and paints the canvas now, and again whenever the window is resized. It goes on until its
// task is stopped. `paint` is told the canvas's width and height.
pub fn keep_painted(canvas: HTMLCanvasElement, paint: fn(Pen, F64, F64)) {
  loop {
    pen = sharp_pen(canvas) else return
    (width, height) = (F64(canvas.client_width), F64(canvas.client_height))
    pen.clear_rect(0, 0, width, height)
    paint(pen, width, height)
    await Window.wait_for(["resize"])
  }
}
