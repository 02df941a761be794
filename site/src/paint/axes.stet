// How the scales of the chart and of the forecast's drawing look.
import browser

import ./brush { Pen, serif }

pub const grid_color = "#e6d9bc"
const label_color = "#665c56"

// The words are centered on the point.
pub fn write(pen: Pen, words: Str, x: F64, y: F64) {
  pen.font = "13px {serif}"
  pen.fill_style = label_color
  pen.text_align = :center
  pen.text_baseline = :middle
  pen.fill_text(words, x, y)
}
