import ../rules/city { cohort_size }
import ../rules/people { Citizen, Newborn }
import ./crowd { Person, Spot }

data Area { left: F64, right: F64, top: F64, bottom: F64 }

fn area_of(label: Label) -> Area {
  (across, down) = (label.width / 2.0, plaque_height(label.size) / 2.0)
  Point { x, y } = label.at
  Area { left: x - across, right: x + across, top: y - down, bottom: y + down }
}

fn are_apart(one: Area, other: Area) -> Bool {
  one.right < other.left
    or other.right < one.left
    or one.bottom < other.top
    or other.bottom < one.top
}

// Everywhere that someone can stand there, in a crowd of any size.
fn places_at(spot: Spot, waterline: F64) -> List<Point> {
  person = Person { citizen: Citizen(Newborn {}), spot, caption: "" }
  List
    .filled_by(cohort_size, others => List.filled(others + 1, person))
    .flat_map(people => crowd.positions(people, waterline))
}

// The canvas in windows from 320 px wide with a scroll bar, and a phone on its side, up.
const canvases = [
  (305.0, 240.0), (320.0, 262.0), (360.0, 295.0), (568.0, 240.0), (417.0, 800.0), (742.0, 800.0),
  (1952.0, 1440.0),
]

// A letter's average width for its size, from a narrow font to a wide one.
const letter_widths = [0.4, 0.5, 0.62]

fn expect_clear_words(frame: Frame, era: Era, place: Point, letter_width: F64) {
  marker = marker_over(place, "You", frame, (words, size) => measure(words, size, letter_width))
  laid = lay_out(frame, era, marker, (words, size) => measure(words, size, letter_width))

  plate = area_of(marker.label)
  var taken: List<Area> = [
    Area { ..plate, top: plate.top - marker_bob, bottom: marker.tip + marker_bob },
  ]
  for label in laid.names + [laid.flood] {
    area = area_of(label)
    expect taken.all(other => are_apart(area, other))
    expect area.bottom < laid.flood_line - 2.0 or area.top > laid.flood_line + 2.0
    expect frame.left <= area.left and area.right <= frame.right
    taken.push(area)
  }

  // Each name is still on its own street, and on the right side of the flood line.
  for street in Street.all {
    name = laid.names.first_where(label => label.words == street.title) else panic("it's named")
    deck = street_y(street.level)
    expect (name.at.y - deck).abs() < plaque_height(name.size)
    expect (name.at.x - shell_middle).abs() < layout.shell_reach(deck)
    expect (name.at.y > laid.flood_line) == era.floods(street)
    expect (deck > laid.flood_line) == era.floods(street)
  }
}

fn measure(words: Str, size: F64, letter_width: F64) -> F64 {
  (F64(words.char_count()) * letter_width + 1.0) * size
}

test "wherever the marker rests, no words are covered, crossed or cut off" {
  set_time_limit(120s)
  spots = Street.all.map(street => Spot.street(street)) + [Spot.high_shell, Spot.boat]
  for era in Era.all {
    for place in spots.flat_map(spot => places_at(spot, layout.high_water(era))) {
      for (across, down) in canvases {
        for letter_width in letter_widths {
          expect_clear_words(Frame(across, down), era, place, letter_width)
        }
      }
    }
  }
}
