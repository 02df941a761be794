// Scrolls to what the player needs next, clear of the warning above and the bar below. How much
// room each scroll leaves is in style.css, under "Keeping things in sight".
import browser

// Shows a new screen from the top. The turtle scrolls off if there's no room for both her and
// what's needed, unless she's what there is to watch.
pub action show_screen(is_watching: Bool) {
  restart if running

  await next_draw()
  measure_bars()

  // The last screen may have been left anywhere.
  window.scroll_to(0, 0)
  if is_watching { return }

  // This moves the page only if what's needed is out of sight, so it tells whether there's room.
  scroll_to_needed()
  if window.scroll_y > 0.0 { leave_the_turtle() }
}

fn leave_the_turtle() {
  // The words go to the top, so that what follows the heading can be read too.
  document.element("main").scroll_into_view(block: :start)

  // A life's question comes after who you are, so on a short screen it may be out of sight again.
  scroll_to_needed()
}

pub action show_question() {
  restart if running

  Window.focus("question")
  await next_draw()
  measure_bars()
  scroll_to_needed()
}

// Undo is beside each of these, or just above it.
fn scroll_to_needed() {
  needed = document.query_selector(".turn > header") else document.element("#heading")
  needed.scroll_into_view(block: :nearest)
}

// Tells the style sheet how much room to leave, which depends on how the words wrap.
pub fn measure_bars() {
  for (name, bar) in [("--warning-height", ".unsaved"), ("--bar-height", ".actions:has(button)")] {
    height = document.query_selector(bar)?.get_bounding_client_rect().height else 0.0
    document.element("html").style.set_property(name, "{height}px")
  }
}
