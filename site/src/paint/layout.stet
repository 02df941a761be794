// Where things are in the picture, which is 1,000 units wide whatever the screen.
import ../rules/city { Era, Street }
import ./brush { Point }

pub const width = 1000.0
pub const height = 720.0
pub const sea_level = 562.0
pub const shell_middle = 440.0
pub const shell_base = 590.0
pub const shell_height = 385.0
pub const shell_half_width = 385.0
pub const high_shell_y = 212.0

pub fn street_y(level: Int) -> F64 { 535.0 - 80.0 * F64(level) }

// How far the shell reaches to each side at this height.
pub fn shell_reach(y: F64) -> F64 {
  up = (shell_base - y) / shell_height
  shell_half_width * max(1.0 - up * up, 0.0).sqrt()
}

// The water stops just under the lowest street that stays dry.
pub fn high_water(era: Era) -> F64 { street_y(era.depth) + 22.0 }

// The part of the world that a canvas shows. It holds the whole turtle, with more sky or sea
// wherever the canvas has room to spare.
pub data Frame { scale: F64, left: F64, top: F64, right: F64, bottom: F64 }

pub fn Frame.new(pixels_across: F64, pixels_down: F64) -> Frame {
  scale = max(min(pixels_across / width, pixels_down / height), 0.01)
  (across, down) = (pixels_across / scale, pixels_down / scale)
  (left, top) = ((width - across) / 2.0, (height - down) * 0.55)
  Frame { scale, left, top, right: left + across, bottom: top + down }
}

pub fn Frame.point_at(self, x: F64, y: F64) -> Point {
  Point { x: @left + x / @scale, y: @top + y / @scale }
}

// Lettering shrinks with the picture, but only as far as it can be read.
pub fn Frame.text_size(self) -> F64 { max(15.0, 9.5 / @scale) }

test "the water covers the streets that the rules say it floods" (era: Era, street: Street) {
  expect (street_y(street.level) > high_water(era)) == era.floods(street)
}
