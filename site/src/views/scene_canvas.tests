import test_tabs { BrowserTab, TestColor, css, wait }

import ../paint/brush { Point }
import ../paint/labels
import ../paint/layout { shell_middle, shell_reach, street_y }
import ../playing { ScreenName, moves_to, pick, record_of, resume, tick }
import ../rules/city { Street }
import ../rules/game { Move, Record }
import ../rules/laws { Law }
import ../rules/samples { by_birth }

with test_tabs

// Turns a point of the picture, in its own units, into pixels.
fn on_canvas(tab: BrowserTab, x: F64, y: F64) -> Point {
  box = tab.bounding_box(css("#turtle"))
  frame = Frame(box.width, box.height)
  Point { x: (x - frame.left) * frame.scale, y: (y - frame.top) * frame.scale }
}

fn color_at(tab: BrowserTab, x: F64, y: F64) -> TestColor {
  wait(600ms)
  at = on_canvas(tab, x, y)
  tab.color_at(css("#turtle"), at.x, at.y)
}

fn is_gold(color: TestColor) -> Bool { color == TestColor { r: 255, g: 207, b: 92, a: 255 } }

test "the marker stands over you, and follows you to a new street" {
  tab = resume([:seal(by_birth), :draw(1), :choose(:trade(:reader))])

  // Nils Nacre is the middle one of three on the Crown, at 440 across and 295 down.
  expect is_gold(color_at(tab, 440.0, 241.0))
  pick(tab, "Live on the Rim")
  expect not is_gold(color_at(tab, 440.0, 241.0))

  // He's now the first of ten along the Rim, which runs from 75 to 805 at 535 down.
  expect is_gold(color_at(tab, 111.5, 481.0))
  expect (tab.attribute(css("#turtle"), "aria-label") else "").contains("10 on the Rim")
}

test "the sea rises in the dive, and those who climbed stand on the high shell" {
  // Finn Tarr is a pearl diver of the Lanes, so Guilds Only has a place for him.
  tab = resume([
    :seal(by_birth),
    :draw(8),
    :choose(:trade(:diver)),
    :choose(:home(:lanes)),
    :choose(:pursuit(:toil)),
  ])

  pick(tab, "Climb to the high shell")
  expect (tab.attribute(css("#turtle"), "aria-label") else "").contains(" on the high shell")

  // With two streets flooded the surface is at 480, where it was at 562. Above it is the sunset.
  (above, below) = (color_at(tab, 990.0, 450.0), color_at(tab, 990.0, 495.0))
  expect above.r > above.b and below.b > below.r + 40
}

// Whether there's a caption under the feet of whoever stands at this place.
fn has_caption(tab: BrowserTab, place: Point) -> Bool {
  color_at(tab, place.x.clamp(162.0, 838.0), place.y + 7.5)
    == TestColor { r: 251, g: 243, b: 226, a: 255 }
}

// Pia Highwater's cradle is the first of three on the Crown.
const pia = Point { x: 286.0, y: 295.0 }

test "the keyboard can find out who is in a cradle" {
  tab = resume([])
  expect not has_caption(tab, pia)
  tab.press_in("How it works", "shift+tab")
  expect has_caption(tab, pia)
  tab.press("tab")
  expect not has_caption(tab, pia)
}

test "a tapped cradle keeps its caption once the finger is out of the way" {
  tab = resume([])
  at = on_canvas(tab, pia.x, pia.y - 20.0)
  tab.finger_down(css("#turtle"), at.x, at.y)
  expect has_caption(tab, pia)
  tab.finger_up()
  expect has_caption(tab, pia)
}

// The cradles, a life at its last choice, the sea after the dive, and the heirs' cradles.
const screens = [
  moves_to(:ballot),
  moves_to(:last_choice),
  moves_to(:reckoning),
  moves_to(:ballot, generation: 2),
]

// Where each person stands after these moves, by their caption.
fn people_after(moves: List<Move>) -> Map<Text, Point> {
  game = record_of(moves).replay()
  scene = staging.scene_for(game, game.phase, [], false)
  picture = Picture(scene)
  var found = Map<Text, Point>()
  for who, place in picture.places {
    found[scene.people[who].caption] = Point { ..place, y: place.y + picture.depth / 2.0 }
  }

  found
}

test "on every screen, the arrow keys caption all 24 people, and stop at the ends" {
  set_time_limit(180s)
  for moves in screens {
    tab = resume(moves)
    var unread = people_after(moves), caption = ""
    tab.press_in("How it works", "shift+tab")
    tab.press("left")
    for _ in 0..24 {
      caption = tab.attribute(css("#turtle"), "aria-valuetext") else ""
      expect unread.swap_remove(caption) is some(place) and has_caption(tab, place)
      tab.press("right")
    }

    expect tab.attribute(css("#turtle"), "aria-valuetext") == caption
    tab.close()
  }
}

test "on every screen, the mouse and a tap caption people from the top of the shell to the foot" {
  set_time_limit(180s)
  for moves in screens {
    tab = resume(moves)
    places = people_after(moves).values()
    for who in [0, 8, 15, 23] {
      place = places[who]
      at = on_canvas(tab, place.x, place.y - 20.0)
      tab.point_at(css("#turtle"), at.x, at.y)
      expect has_caption(tab, place)
      tab.hover(css("h2"))
      tab.finger_down(css("#turtle"), at.x, at.y)
      tab.finger_up()
      expect has_caption(tab, place)
    }

    tab.close()
  }
}

// The dark plate behind a street's name, through which a little of the town shows.
fn is_name_plate(color: TestColor) -> Bool {
  36 <= color.r <= 68 and 26 <= color.g <= 57 and 19 <= color.b <= 45
}

// The pixels of one color in a row of the picture, across the middle of the shell.
fn pixels_along(tab: BrowserTab, y: F64, is_wanted: fn(TestColor) -> Bool) -> List<Int> {
  (from, to) = (on_canvas(tab, 250.0, y), on_canvas(tab, 630.0, y))
  var found = List<Int>()
  for x in from.x.to_int_clamped(0, 9999)..to.x.to_int_clamped(0, 9999) {
    if is_wanted(tab.color_at(css("#turtle"), F64(x), from.y)) { found.push(x) }
  }

  found
}

fn at_width(moves: [Move], width: Int) -> BrowserTab {
  tab = resume(copy moves)
  tab.resize(width, 800, pixel_ratio: 2.0)
  wait(600ms)
  tab
}

test "Vesna's marker and the name of the Lanes stand apart" {
  set_time_limit(120s)
  for (screen, width) in [(ScreenName.second_choice, 360), (:last_choice, 1280)] {
    tab = at_width(moves_to(screen), width)

    // Both cross the row at 467 down.
    (name, marker) = (pixels_along(tab, 467.0, is_name_plate), pixels_along(tab, 467.0, is_gold))
    expect name.size > 20 and marker.size > 10
    expect name.all(x => x < marker[0] - 1 or x > marker[marker.size - 1] + 1)
    tab.close()
  }
}

test "on a small phone, the flood line passes below the name of the Terraces" {
  set_time_limit(120s)
  tab = at_width([:seal(by_birth)], 320)

  // The line's first dash is at the left edge, against the night sky.
  var line_y = 375.0
  while color_at(tab, 4.0, line_y).g < 128 { line_y += 1.0 }
  expect pixels_along(tab, line_y, is_name_plate).is_empty()
  expect pixels_along(tab, line_y - 12.0, is_name_plate).size > 40
}

test "on a small phone, no boat covers a street's name, before the dive or after it" {
  set_time_limit(120s)

  // Just under the letters, a name's plate is as long as it was with nobody afloat.
  plates = [ScreenName.sealed, :last_choice, :reckoning].map(screen => {
    tab = at_width(moves_to(screen), 320)
    names = labels.lay_out(Frame(320.0, 262.0), :founding, none, (_, _) => 0.0).names
    sunk = if screen == :reckoning { 82.5 } else { 0.0 }
    rows = names.map(name => name.at.y + sunk + 15.0)
    lengths = rows.map(y => longest_run(pixels_along(tab, y, is_name_plate)))
    tab.close()
    lengths
  })

  for lengths in plates[1..] {
    for street in 0..4 { expect (lengths[street] - plates[0][street]).abs() <= 2 }
  }
}

fn longest_run(pixels: [Int]) -> Int {
  var longest = 0, start = 0
  for at, x in pixels {
    if x - pixels[start] != at - start { start = at }
    longest = max(longest, at - start + 1)
  }

  longest
}

// What the arrow keys read out for each of the 24, in turn.
fn captions(tab: BrowserTab) -> List<Text> {
  tab.press_in("How it works", "shift+tab")
  List.filled_by(24, _ => {
    caption = tab.attribute(css("#turtle"), "aria-valuetext") else ""
    tab.press("right")
    caption
  })
}

test "a cradle's caption gives the newborn's pearls, and any weak lungs" {
  read = captions(resume([]))
  expect read[0] == "Pia Highwater: 12 pearls" and read.has("Juno Sprat: 1 pearl")
  expect read.has("Vesna Winkle: 0 pearls, weak lungs")
}

test "after the draw, a caption gives the person's trade, or says that they drowned" {
  set_time_limit(120s)
  (screen, about) = each(
    (ScreenName.first_choice, "no trade yet"),
    (ScreenName.second_choice, "barnacle scraper"),
    (ScreenName.reckoning, "drowned"),
  )
  expect captions(resume(moves_to(screen))).has("Vesna Winkle: {about}")
}

// The glow of a cradle may have made it paler.
fn is_red(color: TestColor) -> Bool { color.r > color.g + 90 }

// Where the ladder up from this street would have its lock.
fn has_lock(tab: BrowserTab, street: Street) -> Bool {
  side = if street == :crown { 0.0 } else if street.level % 2 == 0 { 1.0 } else { -1.0 }
  x = shell_middle + side * (shell_reach(street_y(street.level + 1)) - 4.0)
  is_red(color_at(tab, x - 6.0, street_y(street.level) - 37.0))
}

// The fifth flag is a red one, and clear of the ladders.
fn has_bunting(tab: BrowserTab, street: Street) -> Bool {
  y = street_y(street.level)
  is_red(color_at(tab, shell_middle - shell_reach(y) + 63.5, y + 12.0))
}

// The colors down through one of the street's roofs.
fn roof(tab: BrowserTab, street: Street) -> List<TestColor> {
  List.filled_by(7, step => {
    at = on_canvas(tab, 340.0, street_y(street.level) - 58.0 + 4.0 * F64(step))
    tab.color_at(css("#turtle"), at.x, at.y)
  })
}

test "each housing law shows on the town, in place of the one that was ticked before" {
  set_time_limit(120s)
  tab = resume([])
  wait(1s)
  on_the_ground = Street.all.map(street => roof(tab, street))
  for law in [Law.hearths, :market, :stilts, :rooms] {
    tick(tab, [law.title])
    for street in Street.all {
      expect has_lock(tab, street) == (law == :hearths and street != :crown)
      expect has_bunting(tab, street) == (law == :market and street != :rim)
      is_raised = roof(tab, street) != on_the_ground[street.level]
      expect is_raised == (law == :stilts and street != :crown)
    }
  }
}
