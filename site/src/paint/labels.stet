// Where the words in the picture go, so that nothing covers them.
import ../rules/city { Era, Street }
import ./brush { Point, plaque_height }
import ./layout { Frame, high_shell_y, shell_middle, street_y }

// How far the marker bobs up and down.
pub const marker_bob = 2.0

// How far below its street the middle of a name is.
const name_drop = 12.0

// The room that's left around a label.
const gap = 5.0

// Words on a plaque, whose middle is `at`.
pub data Label { words: Text, at: Point, size: F64, width: F64 }

// A label over someone's head, with a point that comes down to `tip`.
pub data Marker { label: Label, tip: F64 }

pub data Labels { names: List<Label>, flood_line: F64, flood: Label }

// `width_of` measures a plaque from its words and size, since that depends on the browser's fonts.
pub fn marker_over(
  place: Point,
  words: Str,
  frame: Frame,
  width_of: fn(Str, F64) -> F64,
) -> Marker {
  (size, tip) = (frame.text_size() * 1.25, place.y - 47.0)
  at = Point { x: place.x, y: tip - 9.0 - plaque_height(size) / 2.0 }
  Marker { label: Label { words, at, size, width: width_of(words, size) }, tip }
}

// `marker` is where it comes to rest, if anyone is marked. The other words make way for it.
pub fn lay_out(frame: Frame, era: Era, marker: Marker?, width_of: fn(Str, F64) -> F64) -> Labels {
  size = frame.text_size()
  var decks = Street.all.map(street => (Text(street.title), street_y(street.level)))
  decks.push(("the high shell", high_shell_y))

  var names = List<Label>()
  for (title, deck) in decks {
    at = Point { x: shell_middle, y: deck + name_drop }
    var name = Label { words: title, at, size, width: width_of(title, size) }
    if marker is some(you) and you.covers(name) { name.move_beside(you.label) }
    names.push(name)
  }

  // The line is a little lower than `layout.high_water`, to clear the lowest dry street's name.
  flood_line = names[era.depth].bottom() + gap

  words = "the flood’s reach"
  width = width_of(words, size)
  at = Point { x: layout.width - gap - width / 2.0, y: flood_line - size * 1.1 }
  var flood = Label { words, at, size, width }
  if marker is some(you) and you.covers(flood) { flood.move_above(you.top()) }
  for name in names {
    if name.covers(flood) { flood.move_above(name.top()) }
  }

  Labels { names, flood_line, flood }
}

fn Label.top(self) -> F64 { @at.y - plaque_height(@size) / 2.0 }

fn Label.bottom(self) -> F64 { @at.y + plaque_height(@size) / 2.0 }

// Whether the two would touch if they were at the same height.
fn Label.is_in_line_with(self, other: Label) -> Bool {
  (@at.x - other.at.x).abs() < (@width + other.width) / 2.0 + gap
}

fn Label.covers(self, other: Label) -> Bool {
  @is_in_line_with(other) and @top() <= other.bottom() and other.top() <= @bottom()
}

fn Label.move_above(edit self, y: F64) { @at.y = y - gap - plaque_height(@size) / 2.0 }

// Goes left or right, whichever is nearer.
fn Label.move_beside(edit self, other: Label) {
  apart = (@width + other.width) / 2.0 + gap
  @at.x = if other.at.x < @at.x { other.at.x + apart } else { other.at.x - apart }
}

fn Marker.top(self) -> F64 { @label.top() - marker_bob }

fn Marker.covers(self, label: Label) -> Bool {
  @label.is_in_line_with(label) and @top() <= label.bottom() and label.top() <= @tip + marker_bob
}
