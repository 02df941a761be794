// The whole picture: what it should show, how it eases there, and the order it's painted in.
import browser

import ../rules/city { Era, Household, Street }
import ../rules/laws { Law }
import ./brush { Pen, Point, glow, gold, ink, line, mix, paper, placed, plaque, rgb, shape }
import ./crowd { Person }
import ./labels { Label, Labels, Marker }
import ./layout { Frame, high_water, sea_level }
import ./town
import ./turtle
import ./weather { Hour, Light }

pub data Scene {
  era: Era,
  hour: Hour,
  laws: List<Law> = [],
  people: List<Person> = [],
  you: Household? = none,
  is_drawing: Bool = false,
  has_dived: Bool = false,
  shows_flood_line: Bool = true,
}

// The picture as it stands on its way to a Scene. `depth` is how far up the shell the water is, and
// `places` has where each person is on the turtle.
pub data Picture { light: Light, depth: F64, places: List<Point>, time: F64 = 0.0 }

// A point in the frame's units, or how far the arrow keys have gone along the reading order.
pub type Attention = pointer(Point) | keys(turn: Int)

// The people from the top down. Those in one row already run from left to right.
pub fn Scene.reading_order(self) -> List<Int> {
  places = Picture(self).places
  List.filled_by(places.size, who => who).sorted_by(who => places[who].y.to_int_clamped(0, 9999))
}

fn Scene.depth(self) -> F64 {
  if @has_dived { sea_level - high_water(@era) } else { 0.0 }
}

pub fn Picture.new(scene: Scene) -> Picture {
  places = crowd.positions(scene.people, sea_level - scene.depth())
  Picture { light: Light(scene.hour), depth: scene.depth(), places }
}

pub fn Picture.advance(edit self, scene: Scene, seconds: F64) {
  @time += seconds
  @light = @light.toward(Light(scene.hour), min(seconds * 2.0, 1.0))
  @depth = mix(@depth, scene.depth(), min(seconds * 1.1, 1.0))

  var places = crowd.positions(scene.people, sea_level - @depth)
  for who, place in @places {
    if who < places.size {
      places[who] = place.toward(places[who], min(seconds * 3.5, 1.0))
    }
  }

  @places = places
}

// The eye follows the turtle halfway down, so she sinks by half the depth and the sea rises by
// half.
fn Picture.sunk(self) -> F64 { @depth / 2.0 + 2.5 * (@time * 0.7).sin() }

fn Picture.surface(self) -> F64 { sea_level - @depth / 2.0 }

// Whoever has the attention gets a caption.
pub fn paint_scene(pen: Pen, frame: Frame, scene: Scene, picture: Picture, attention: Attention?) {
  (light, time, surface) = (picture.light, picture.time, picture.surface())
  pen.scale(frame.scale, frame.scale)
  pen.translate(-frame.left, -frame.top)
  weather.paint_sky(pen, frame, light, surface, time)
  placed(pen, 0.0, picture.sunk(), () => {
    turtle.paint_turtle(pen, time)
    town.paint_town(pen, scene.laws, light.dark, time)
    paint_people(pen, scene, picture, afloat: false)
  })

  weather.paint_sea(pen, frame, light, surface, time)
  weather.paint_rain(pen, frame, light, surface, time)
  placed(pen, 0.0, picture.sunk(), () => {
    lettering = lay_out(pen, frame, scene)
    if scene.shows_flood_line { paint_flood_line(pen, frame, lettering) }
    paint_people(pen, scene, picture, afloat: true)
    if not scene.people.is_empty() { paint_street_names(pen, lettering) }
    paint_marker(pen, frame, scene, picture)
    who = match attention {
      some(:pointer(at)) => picture.person_at(at)
      some(:keys(turn)) => scene.reading_order().get(turn)
      none => none
    }

    if who is some(found) {
      paint_caption(pen, frame, scene.people[found].caption, picture.places[found])
    }
  })
}

fn paint_people(pen: Pen, scene: Scene, picture: Picture, afloat: Bool) {
  for who, person in scene.people {
    if person.spot.is_afloat() != afloat { continue }
    place = picture.places[who]
    bob = if afloat { 3.0 * weather.wave(place.x, picture.time) } else { 0.0 }
    is_under = not afloat and place.y - 30.0 > sea_level - picture.depth
    placed(pen, place.x, place.y + bob, () => {
      if is_under { crowd.paint_air_pocket(pen) }
      crowd.paint_person(pen, person)
    })
  }
}

// While the lot is falling, the marker hops from cradle to cradle. That's only for show.
fn paint_marker(pen: Pen, frame: Frame, scene: Scene, picture: Picture) {
  hop = (picture.time * 6.0).to_int_clamped(0, 1_000_000_000) * 7 % city.cohort_size
  who = (if scene.is_drawing { some(hop) } else { scene.you.map(you => Int(you)) }) else return
  place = picture.places[who]
  bobbed = Point { ..place, y: place.y + labels.marker_bob * (picture.time * 3.0).sin() }
  marker = marker_over(pen, frame, bobbed, if scene.is_drawing { "You?" } else { "You" })
  glow(pen, rgb(0xffcf5c), place.x, place.y - 20.0, 46.0, 0.22)
  shape(pen, gold, "M{place.x} {marker.tip}l-8 -11h16z")
  paint_label(pen, marker.label, gold, ink)
}

fn Picture.person_at(self, pointer: Point) -> Int? {
  feet = Point { x: pointer.x, y: pointer.y - @sunk() + 20.0 }
  place = try @places.min_by(place => place.distance_to(feet).to_int_clamped(0, 9999))
  if place.distance_to(feet) > 36.0 { none } else { @places.find(place) }
}

fn paint_caption(pen: Pen, frame: Frame, caption: Str, place: Point) {
  size = frame.text_size() * 1.2
  x = place.x.clamp(size * 9.0, layout.width - size * 9.0)
  plaque(pen, caption, Point { x, y: place.y + size }, size, paper, ink)
}

fn paint_flood_line(pen: Pen, frame: Frame, lettering: Labels) {
  pen.set_line_dash([9.0, 9.0])
  line(pen, "#9fe8ff", 2.5, "M{frame.left} {lettering.flood_line}H{frame.right}")
  pen.set_line_dash(List<F64>())
  paint_label(pen, lettering.flood, "rgb(10 40 62 / 0.8)", "#c9f2ff")
}

fn paint_street_names(pen: Pen, lettering: Labels) {
  for name in lettering.names { paint_label(pen, name, "rgb(42 30 22 / 0.88)", paper) }
}

fn paint_label(pen: Pen, label: Label, plate: Str, letters: Str) {
  plaque(pen, label.words, label.at, label.size, plate, letters)
}

fn marker_over(pen: Pen, frame: Frame, place: Point, words: Str) -> Marker {
  labels.marker_over(place, words, frame, (text, size) => brush.plaque_width(pen, text, size))
}

fn lay_out(pen: Pen, frame: Frame, scene: Scene) -> Labels {
  at_rest = scene.you.map(you => marker_over(pen, frame, Picture(scene).places[you], "You"))
  labels.lay_out(frame, scene.era, at_rest, (text, size) => brush.plaque_width(pen, text, size))
}
