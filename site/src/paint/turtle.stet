// The turtle herself, swimming to the right.
import browser
import math { pi }

import ./brush { Pen, disc, line, oval, placed, scatter, shape }
import ./layout { shell_base, shell_half_width, shell_height, shell_middle }

const hide = "#7fa772"
const shaded_hide = "#547c5c"
const belly = "#d6d3a0"

pub fn paint_turtle(pen: Pen, time: F64) {
  stroke = (time * 0.7).sin()
  paint_flipper(pen, shaded_hide, 730.0, 610.0, 0.8, -0.35 - 0.2 * stroke)
  shape(pen, shaded_hide, "M80 585Q35 590 8 618Q50 622 100 612Z")
  placed(pen, 0.0, 3.0 * (time * 0.5).sin(), () => paint_head(pen, time))
  oval(pen, belly, shell_middle, 600.0, 365.0, 58.0)
  paint_flipper(pen, hide, 190.0, 612.0, 0.62, 0.1 - 0.15 * stroke)
  paint_flipper(pen, hide, 690.0, 612.0, 1.0, 0.05 + 0.2 * stroke)
  paint_shell(pen)
}

fn paint_flipper(pen: Pen, color: Str, x: F64, y: F64, size: F64, angle: F64) {
  placed(pen, x, y, () => {
    pen.rotate(angle)
    pen.scale(size, size)
    shape(pen, color, "M45 -15C70 60 -20 135 -235 140C-150 105 -60 70 -45 -15Z")
    for spot in 0..6 {
      along = F64(spot)
      (across, down) = (14.0 - along * (15.0 + 3.0 * along), 34.0 + 40.0 * along.sqrt())
      oval(pen, "rgb(30 70 50 / 0.25)", across, down, 13.0 - along * 1.5, 8.0 - along * 0.8)
    }
  })
}

fn paint_head(pen: Pen, time: F64) {
  shape(
    pen,
    hide,
    "M770 530C820 535 832 470 890 458C945 448 985 485 988 522C989 545 965 566 925 574"
      + "C880 585 850 630 770 628Z",
  )
  shape(
    pen,
    belly,
    "M986 530C975 555 955 568 925 574C880 585 850 630 790 628C850 600 865 548 915 542Z",
  )
  line(pen, "#35523f", 3.0, "M986 529C960 541 930 545 908 533")
  line(pen, shaded_hide, 2.5, "M832 522q14 26 4 58M850 508q12 22 6 48")
  for spot in 0..5 {
    x = 874.0 + 15.0 * F64(spot)
    oval(pen, shaded_hide, x, 470.0 + (x - 908.0) * (x - 908.0) / 110.0, 6.0, 3.5)
  }

  disc(pen, "#35523f", 973.0, 507.0, 2.0)
  if time % 6.0 > 5.8 { return line(pen, "#22301f", 3.0, "M916 501q12 8 24 0") }
  disc(pen, "#f3e9c4", 928.0, 499.0, 13.0)
  disc(pen, "#1d231c", 930.0, 500.0, 9.5)
  disc(pen, "#ffffff", 933.0, 497.0, 2.8)
  shape(pen, shaded_hide, "M912 498Q926 476 944 496Q928 489 912 498Z")
}

fn paint_shell(pen: Pen) {
  sheen = pen.create_linear_gradient(0, shell_base - shell_height, 0, shell_base)
  sheen.add_color_stop(0, "#7d8a52")
  sheen.add_color_stop(1, "#3c5541")
  pen.save()
  pen.begin_path()
  pen.ellipse(shell_middle, shell_base, shell_half_width, shell_height, 0, pi, 0)
  pen.fill_style = sheen
  pen.fill()
  pen.clip()
  paint_scutes(pen)
  pen.restore()

  for plate in 0..14 {
    x = shell_middle - 364.0 + 56.0 * F64(plate)
    oval(pen, "#34452f", x, shell_base - 2.0, 32.0, 22.0)
    oval(pen, "#8b8a4e", x, shell_base - 4.0, 27.0, 17.0)
  }
}

fn paint_scutes(pen: Pen) {
  for row in 0..5 {
    for column in 0..8 {
      x = 20.0 + 120.0 * F64(column) + (if row % 2 == 0 { 0.0 } else { 60.0 })
      y = 180.0 + 88.0 * F64(row)
      plate = "M{x} {y}l56 26v52l-56 26l-56 -26v-52z"
      shape(pen, "rgb(235 220 140 / {0.04 + 0.1 * scatter(row, column)})", plate)
      line(pen, "rgb(25 40 28 / 0.35)", 3.0, plate)
    }
  }
}
