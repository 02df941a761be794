// The streets on the shell. A housing law can show on them, as stilts, bunting or locked ladders.
import ../rules/city { Street }
import ../rules/laws { Law }
import ./brush { Pen, box, disc, glow, line, mix, placed, rgb, scatter, shape }
import ./layout { high_shell_y, shell_middle, shell_reach, street_y }

const timber = "#4a3526"
const planks = "#c8a574"

data Style { houses: Int, width: F64, height: F64, walls: List<Text>, roof: Text }

fn style_of(street: Street) -> Style {
  match street {
    :rim => Style {
      houses: 15,
      width: 34.0,
      height: 25.0,
      walls: ["#9c8a72", "#86796a", "#a89478"],
      roof: "#5c6468",
    }
    :lanes => Style {
      houses: 12,
      width: 41.0,
      height: 33.0,
      walls: ["#cf9f72", "#b9b08a", "#c48b74"],
      roof: "#7c4a3a",
    }
    :terraces => Style {
      houses: 8,
      width: 52.0,
      height: 38.0,
      walls: ["#efd9b0", "#e6b9a2", "#cfdcc8"],
      roof: "#b8563f",
    }
    :crown => Style {
      houses: 4,
      width: 72.0,
      height: 42.0,
      walls: ["#fbf1dc", "#f3e6e0", "#f6ecd0"],
      roof: "#2f8a8c",
    }
  }
}

// `dark` is 0 at noon and 1 at night, when the windows are lit.
pub fn paint_town(pen: Pen, laws: [Law], dark: F64, time: F64) {
  placed(pen, shell_middle, high_shell_y, () => paint_high_shell(pen, dark, time))
  for street in reverse Street.all {
    placed(pen, shell_middle, street_y(street.level), () => paint_street(pen, street, laws, dark))
  }
}

fn paint_street(pen: Pen, street: Street, laws: [Law], dark: F64) {
  style = style_of(street)
  reach = shell_reach(street_y(street.level)) + 8.0
  lift = if laws.has(:stilts) and street != :crown { 15.0 } else { 0.0 }
  for house in 0..style.houses {
    x = mix(-reach + 22.0, reach - 22.0, (F64(house) + 0.5) / F64(style.houses))
    placed(pen, x, 0.0, () => paint_house(pen, style, house + 20 * street.level, lift, dark))
  }

  // A ladder leads up to the next street, on alternate sides.
  side = if street.level % 2 == 0 { 1.0 } else { -1.0 }
  rise = if street == :crown { street_y(3) - high_shell_y } else { 80.0 }
  foot = if street == :crown { 0.0 } else { side * (shell_reach(street_y(street.level + 1)) - 4.0) }
  placed(pen, foot, 0.0, () => paint_ladder(pen, rise))

  box(pen, timber, -reach, 0.0, 2.0 * reach, 9.0)
  box(pen, planks, -reach, 0.0, 2.0 * reach, 4.0)
  if laws.has(:market) and street != :rim { paint_bunting(pen, reach) }
  if laws.has(:hearths) and street != :crown { placed(pen, foot, -40.0, () => paint_lock(pen)) }
}

fn paint_house(pen: Pen, style: Style, number: Int, lift: F64, dark: F64) {
  half = style.width / 2.0
  height = style.height * (0.85 + 0.25 * scatter(number, 11)) - lift * 0.3
  eaves = -lift - height
  wall = style.walls[(scatter(number, 12) * 3.0).to_int_clamped(0, 2)]
  if lift > 0.0 {
    line(pen, planks, 2.5, "M{4.0 - half} 0v{-lift}L{half - 4.0} 0v{-lift}L{4.0 - half} 0")
  }

  box(pen, wall, -half, eaves, style.width, height)
  box(pen, "rgb(18 24 60 / {0.12 + 0.3 * dark})", -half, eaves, style.width, height)
  shape(
    pen,
    style.roof,
    "M{-half - 4.0} {eaves}l{half * 0.6} -14h{half * 0.8 + 8.0}l{half * 0.6} 14z",
  )

  pane = rgb(0x3a4658).toward(rgb(0xffd77a), dark).css()
  panes = (style.width / 17.0).to_int_clamped(1, 4)
  for i in 0..panes {
    box(pen, pane, mix(-half, half, (F64(i) + 0.5) / F64(panes)) - 3.0, eaves + 6.0, 6.0, 8.0)
  }
}

fn paint_ladder(pen: Pen, rise: F64) {
  var path = "M-6 0v{-rise}M6 0v{-rise}"
  for rung in 1..8 { path.add("M-6 {-rise * F64(rung) / 8.0}h12") }
  line(pen, planks, 2.0, path)
}

fn paint_lock(pen: Pen) {
  line(pen, "#e8e2d2", 3.0, "M-6 0v-6a6 6 0 0 1 12 0v6")
  box(pen, "#c9432f", -10.0, -1.0, 20.0, 16.0)
  disc(pen, timber, 0.0, 7.0, 2.5)
}

fn paint_bunting(pen: Pen, reach: F64) {
  colors = ["#e85d4a", "#ffcf5c", "#f6efe0", "#4fb3bf"]
  flags = (reach / 8.0).to_int_clamped(1, 60)
  for flag in 0..flags {
    x = mix(-reach, reach, F64(flag) / F64(flags))
    shape(pen, colors[flag % 4], "M{x} 9h13l-6.5 11z")
  }
}

fn paint_high_shell(pen: Pen, dark: F64, time: F64) {
  line(pen, timber, 5.0, "M-130 4L-95 24M130 4L95 24")
  box(pen, "#e9dcc0", -14.0, -112.0, 28.0, 50.0)
  shape(pen, "#b8563f", "M-22 -112L0 -134L22 -112Z")
  glow(pen, rgb(0xffd77a), 0.0, -99.0, 90.0, dark * (0.5 + 0.08 * (time * 2.0).sin()))
  box(pen, "#ffd77a", -7.0, -107.0, 14.0, 16.0)
  line(pen, "#f3ead4", 5.0, "M-132 0v-50M-66 0v-50M66 0v-50M132 0v-50")
  shape(pen, "#d9a441", "M-156 -48Q-100 -54 -60 -78H60Q100 -54 156 -48Z")
  line(pen, "#a9742a", 3.0, "M-156 -48H156")
  box(pen, timber, -145.0, 0.0, 290.0, 9.0)
  box(pen, "#f3ead4", -145.0, 0.0, 290.0, 4.0)
}
