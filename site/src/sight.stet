// Scrolls to what the player needs next, clear of the warning above and the bar below.
import browser

// Goes to the top of the page. The turtle then scrolls off if there's no room for her, unless she's
// what there is to watch.
pub action show_screen(is_watching: Bool) {
  restart if running

  await next_draw()
  measure_bars()
  window.scroll_to(0, 0)
  if is_watching { return }

  scroll_to_needed()
  if window.scroll_y > 0.0 {
    document.element("main").scroll_into_view(block: :start)
    scroll_to_needed()
  }
}

pub action show_question() {
  restart if running

  Window.focus("question")
  await next_draw()
  measure_bars()
  scroll_to_needed()
}

// Undo is beside each of these, or just above it.
fn scroll_to_needed() {
  needed = document.query_selector(".turn > header") else document.element("#heading")
  needed.scroll_into_view(block: :nearest)
}

// Tells the style sheet how much room to leave, which depends on how the words wrap.
pub fn measure_bars() {
  for (name, bar) in [("--warning-height", ".unsaved"), ("--bar-height", ".actions:has(button)")] {
    height = document.query_selector(bar)?.get_bounding_client_rect().height else 0.0
    document.element("html").style.set_property(name, "{height}px")
  }
}
