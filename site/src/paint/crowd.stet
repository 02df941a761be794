// The 24 people on the turtle: where each one stands, and how they're painted.
import browser

import ../rules/city { Street }
import ../rules/people { Citizen }
import ./brush { Pen, Point, box, disc, glow, ink, line, mix, oval, rgb, shape }
import ./layout { high_shell_y, shell_middle, shell_reach, street_y }
import ./portrait { coat_color, looks_of }

// Someone who has drowned is a `lantern`, afloat among the boats.
pub type Spot = cradle(Street) | street(Street) | high_shell | boat | lantern

pub data Person { citizen: Citizen, spot: Spot, caption: Text }

pub fn Spot.is_afloat(self) -> Bool { self is :boat | :lantern }

// Spreads people evenly along wherever they are. `waterline` is the sea's height on the shell.
pub fn positions(people: [Person], waterline: F64) -> List<Point> {
  var found = List<Point>()
  for who, person in people {
    ahead = people[..who].count(other => is_beside(other.spot, person.spot))
    company = people.count(other => is_beside(other.spot, person.spot))
    found.push(position(person.spot, (F64(ahead) + 0.5) / F64(company), waterline))
  }

  found
}

fn is_beside(one: Spot, other: Spot) -> Bool {
  one == other or (one.is_afloat() and other.is_afloat())
}

fn position(spot: Spot, along: F64, waterline: F64) -> Point {
  match spot {
    :cradle(street) | :street(street) => {
      y = street_y(street.level)
      reach = shell_reach(y) - 16.0
      Point { x: shell_middle + mix(-reach, reach, along), y }
    }
    :high_shell => Point { x: shell_middle + mix(-135.0, 135.0, along), y: high_shell_y }
    :boat | :lantern => Point { x: mix(10.0, 940.0, along), y: waterline + 38.0 }
  }
}

// The person's feet are at the origin.
pub fn paint_person(pen: Pen, person: Person) {
  match person.spot {
    :cradle(_) => paint_cradle(pen, person.citizen)
    :street(_) | :high_shell => paint_adult(pen, person.citizen)
    :boat => paint_boat(pen, person.citizen)
    :lantern => paint_lantern(pen)
  }
}

fn paint_cradle(pen: Pen, citizen: Citizen) {
  glow(pen, rgb(0xffe3a0), 0.0, -14.0, 40.0, 0.6)
  oval(pen, if citizen.birth.is_frail { "#d9575c" } else { "#fff8ea" }, 4.0, -17.0, 13.0, 7.0)
  disc(pen, looks_of(citizen).skin.css(), -8.0, -21.0, 7.5)
  line(pen, ink, 1.2, "M-11.5 -22h2M-6 -22h2")
  shape(pen, "#b5793c", "M-20 -16H20Q18 -2 8 -2H-8Q-18 -2 -20 -16Z")
  line(pen, "#6b4423", 2.5, "M-20 -16H20M-16 -4Q0 3 16 -4")
}

fn paint_adult(pen: Pen, citizen: Citizen) {
  looks = looks_of(citizen)
  coat = "M-9 -8L-7 -24Q0 -29 7 -24L9 -8Z"
  line(pen, ink, 3.5, "M-3.5 -1v-8M3.5 -1v-8")
  line(pen, "#fff8ea", 3.0, coat)
  shape(pen, coat_color(citizen.trade), coat)
  disc(pen, looks.hair.css(), 0.0, -35.0, 8.5)
  if citizen.birth.is_girl { box(pen, looks.hair.css(), -8.5, -35.0, 17.0, 9.0) }
  disc(pen, looks.skin.css(), 0.0, -32.5, 6.8)
  line(pen, ink, 1.7, "M-2.5 -33h0.1M2.5 -33h0.1")
  if citizen.birth.is_frail { line(pen, "#d9434a", 3.5, "M-6 -25H6v6") }
}

fn paint_boat(pen: Pen, citizen: Citizen) {
  is_rescuer = citizen.plan == :row
  if not is_rescuer {
    line(pen, "#4a3526", 2.0, "M13 -8v-42")
    shape(pen, "#fbf3e2", "M15 -49Q33 -33 33 -14H15Z")
  }

  paint_adult(pen, citizen)
  shape(
    pen,
    if is_rescuer { "#d9432f" } else { "#8a5a30" },
    "M-30 -11H34Q27 6 14 6H-12Q-25 6 -30 -11Z",
  )
  line(pen, "#fbf3e2", 2.0, "M-29 -10H33")
  if is_rescuer { line(pen, "#e6c48c", 3.0, "M2 -18L-22 13") }
}

// Those who stay below the flood wait it out in whatever air they've trapped.
pub fn paint_air_pocket(pen: Pen) {
  bell = "M-20 0v-30a20 20 0 0 1 40 0v30z"
  shape(pen, "rgb(255 236 170 / 0.85)", bell)
  line(pen, "#ffffff", 2.5, bell)
}

fn paint_lantern(pen: Pen) {
  glow(pen, rgb(0xffd77a), 0.0, -12.0, 44.0, 0.75)
  shape(pen, "#fff0bd", "M-8 0L-10 -22H10L8 0Z")
  oval(pen, "#ff9d3c", 0.0, -8.0, 3.0, 5.5)
  box(pen, "#3a2a20", -13.0, 0.0, 26.0, 4.0)
}
