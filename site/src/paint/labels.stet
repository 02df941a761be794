// Where the words in the picture go.
import ../rules/city { Era, Street }
import ./brush { Point, plaque_height }
import ./layout { Frame, high_shell_y, shell_middle, street_y }

// How far the marker bobs up and down.
pub const marker_bob = 2.0

// Words on a plaque, whose middle is `at`.
pub data Label { words: Text, at: Point, size: F64, width: F64 }

// A label over someone's head, with a point that comes down to `tip`.
pub data Marker { label: Label, tip: F64 }

pub data Labels { names: List<Label>, flood_line: F64, flood: Label }

// `width_of` measures a plaque from its words and size, since that depends on the browser's fonts.
pub fn marker_over(
  place: Point,
  words: Str,
  frame: Frame,
  width_of: fn(Str, F64) -> F64,
) -> Marker {
  (size, tip) = (frame.text_size() * 1.25, place.y - 47.0)
  at = Point { x: place.x, y: tip - 9.0 - plaque_height(size) / 2.0 }
  Marker { label: Label { words, at, size, width: width_of(words, size) }, tip }
}

// `marker` is where it comes to rest, if anyone is marked.
pub fn lay_out(frame: Frame, era: Era, _marker: Marker?, width_of: fn(Str, F64) -> F64) -> Labels {
  size = frame.text_size()
  var decks = Street.all.map(street => (Text(street.title), street_y(street.level)))
  decks.push(("the high shell", high_shell_y))

  var names = List<Label>()
  for (title, deck) in decks {
    at = Point { x: shell_middle, y: deck + size * 0.8 }
    names.push(Label { words: title, at, size, width: width_of(title, size) })
  }

  flood_line = layout.flood_line(era)
  words = "the flood’s reach"
  at = Point { x: layout.width - size * 4.4, y: flood_line - size * 1.1 }
  Labels { names, flood_line, flood: Label { words, at, size, width: width_of(words, size) } }
}
