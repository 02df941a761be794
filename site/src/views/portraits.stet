import browser

import ../paint/portrait { Sitter, paint_portrait }

// A portrait is painted at one size, which is sharp wherever it's shown.
pub view Portrait(sitter: Sitter) {
  <canvas
    class="portrait"
    width="240"
    height="240"
    aria-hidden="true"
    key={sitter}
    on.mount={paint(element, sitter)}
  ></canvas>
}

fn paint(canvas: HTMLCanvasElement, sitter: Sitter) {
  pen = canvas.get_context("2d") else return
  pen.scale(2.4, 2.4)
  paint_portrait(pen, sitter)
}
