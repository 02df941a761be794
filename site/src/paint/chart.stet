// A dot for each set of laws: further right is better on average, and higher is better for the
// worst off.
import browser
import math { pi }

import ../rules/laws { Laws }
import ../rules/trials { Trial }
import ./axes { grid_color, write }
import ./brush { Pen, Point, disc, ink, line, mix, paper, placed, plaque }

const dot_color = "rgb(23 101 107 / 0.5)"
const your_color = "#a5322a"

// A run of whole numbers that takes in every value.
data Axis { low: Int, high: Int }

pub type Chart { width: F64, height: F64, across: Axis, up: Axis }

fn Axis.new(values: [F64]) -> Axis {
  low = values.map(value => value.floor().to_int_clamped(0, 99)).min() else 0
  high = values.map(value => value.ceil().to_int_clamped(0, 99)).max() else 0
  Axis { low, high: max(high, low + 1) }
}

fn Axis.share(self, value: F64) -> F64 { (value - F64(@low)) / F64(@high - @low) }

pub fn Chart.new(trials: [Trial], width: F64, height: F64) -> Chart {
  across = Axis(trials.map(trial => trial.tally.average()))
  Chart { width, height, across, up: Axis(trials.map(trial => trial.tally.worst_off())) }
}

fn Chart.x(self, average: F64) -> F64 { mix(52.0, @width - 24.0, @across.share(average)) }

fn Chart.y(self, worst_off: F64) -> F64 { mix(@height - 46.0, 30.0, @up.share(worst_off)) }

pub fn Chart.dot(self, trial: Trial) -> Point {
  Point { x: @x(trial.tally.average()), y: @y(trial.tally.worst_off()) }
}

pub fn Chart.nearest(self, trials: [Trial], at: Point) -> Trial? {
  trials.min_by(trial => (@dot(trial).distance_to(at) * 100.0).to_int_clamped(0, 1_000_000))
}

pub fn paint_chart(pen: Pen, chart: Chart, trials: [Trial], yours: Laws, picked: Laws) {
  paint_axes(pen, chart)
  for trial in trials {
    dot = chart.dot(trial)
    disc(pen, dot_color, dot.x, dot.y, 4.5)
  }

  for trial in trials {
    dot = chart.dot(trial)
    if trial.laws == picked {
      line(pen, ink, 2.0, "M{dot.x - 10.0} {dot.y}a10 10 0 1 0 0 -0.1")
    }

    if trial.laws == yours {
      disc(pen, your_color, dot.x, dot.y, 6.5)
      plaque(pen, "yours", Point { x: dot.x, y: dot.y - 21.0 }, 12.0, your_color, paper)
    }
  }
}

fn paint_axes(pen: Pen, chart: Chart) {
  (across, up) = (chart.across, chart.up)
  (left, right) = (chart.x(F64(across.low)), chart.x(F64(across.high)))
  (bottom, top) = (chart.y(F64(up.low)), chart.y(F64(up.high)))
  for tick in across.low..=across.high {
    x = chart.x(F64(tick))
    line(pen, grid_color, 1.0, "M{x} {top}V{bottom}")
    write(pen, "{tick}", x, bottom + 14.0)
  }

  for tick in up.low..=up.high {
    y = chart.y(F64(tick))
    line(pen, grid_color, 1.0, "M{left} {y}H{right}")
    write(pen, "{tick}", left - 17.0, y)
  }

  write(pen, "average fortune →", (left + right) / 2.0, bottom + 33.0)
  placed(pen, 14.0, (top + bottom) / 2.0, () => {
    pen.rotate(-pi / 2.0)
    write(pen, "worst-off quarter →", 0.0, 0.0)
  })
}
