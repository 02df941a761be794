// A bar for the chance of each fortune. Those who live stand above a waterline, and the drowned
// hang below it, on the same scale.
import browser

import ../rules/forecast { Endings }
import ../rules/outcome { most_fortune }
import ./axes { grid_color, write }
import ./brush { Pen, box, line, mix }

pub const lived_color: Literal = "#17656b"
pub const drowned_color: Literal = "#a5322a"
const water_color = "#dcebf0"

// The scale is in percent, and runs from `below` under the waterline to `above` over it.
pub type Plot { width: F64, height: F64, lives: Int, step: Int, above: Int, below: Int }

pub fn Plot.new(spread: [Endings], width: F64, height: F64) -> Plot {
  lives = spread.sum(endings => endings.lived + endings.drowned)
  tallest = (100 * (spread.map(endings => endings.lived).max() else 0)).ceil_div(lives)
  deepest = (100 * (spread.map(endings => endings.drowned).max() else 0)).ceil_div(lives)
  step = if tallest + deepest > 30 { 10 } else { 5 }

  // There's always some water, even if nobody drowns in it.
  below = max(deepest.ceil_div(step), 1) * step
  Plot { width, height, lives, step, above: tallest.ceil_div(step) * step, below }
}

// The middle of this fortune's bar.
pub fn Plot.x(self, fortune: F64) -> F64 {
  mix(42.0, @width - 10.0, (fortune + 0.5) / F64(most_fortune + 1))
}

pub fn Plot.y(self, percent: F64) -> F64 {
  mix(@height - 42.0, 14.0, (percent + F64(@below)) / F64(@above + @below))
}

// Whatever happened at all can be seen.
fn Plot.length(self, count: Int) -> F64 {
  if count == 0 { 0.0 } else { max(@y(0.0) - @y(100.0 * F64(count) / F64(@lives)), 1.0) }
}

pub fn paint_spread(pen: Pen, plot: Plot, spread: [Endings]) {
  paint_scale(pen, plot)
  waterline = plot.y(0.0)
  for fortune, endings in spread {
    left = plot.x(F64(fortune) - 0.4)
    width = plot.x(F64(fortune) + 0.4) - left
    rise = plot.length(endings.lived)
    box(pen, lived_color, left, waterline - rise, width, rise)
    box(pen, drowned_color, left, waterline, width, plot.length(endings.drowned))
  }
}

fn paint_scale(pen: Pen, plot: Plot) {
  (left, right) = (plot.x(-0.5), plot.x(F64(most_fortune) + 0.5))
  (waterline, bottom) = (plot.y(0.0), plot.y(F64(-plot.below)))
  box(pen, water_color, left, waterline, right - left, bottom - waterline)
  for percent in -plot.below..=plot.above by plot.step {
    y = plot.y(F64(percent))
    line(pen, grid_color, 1.0, "M{left} {y}H{right}")
    write(pen, "{percent.abs()}%", left - 20.0, y)
  }

  for fortune in 0..=most_fortune by 5 {
    write(pen, "{fortune}", plot.x(F64(fortune)), bottom + 13.0)
  }

  write(pen, "fortune →", (left + right) / 2.0, bottom + 30.0)
}
