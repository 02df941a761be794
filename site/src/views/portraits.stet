// A portrait, and the key to what portraits show.
import browser

import ../paint/portrait { Sitter, paint_portrait, street_color }
import ../rules/city { Street }

// A portrait is painted at one size, which is sharp wherever it's shown.
pub view Portrait(sitter: Sitter) {
  <canvas
    class="portrait"
    width="240"
    height="240"
    aria-hidden="true"
    key={sitter}
    on.mount={paint(element, sitter)}
  ></canvas>
}

fn paint(canvas: HTMLCanvasElement, sitter: Sitter) {
  pen = canvas.get_context("2d") else return
  pen.scale(2.4, 2.4)
  paint_portrait(pen, sitter)
}

// What the portraits' backdrops mean.
pub view Legend(shows_fates: Bool = true) {
  <p class="legend">
    for street in reverse Street.all {
      <span><i style.background-color={street_color(street)}></i>{street.title}</span>
    }
    <span>"red scarf: weak lungs"</span>
    if shows_fates { <span>"† drowned"</span> }
  </p>
}
