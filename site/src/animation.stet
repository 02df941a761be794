// The pause while the picture plays out a draw or a dive, and the words hold back the news.

pub live is_playing = pause.running

pub fn play_draw() { pause(2600ms) }

pub fn play_dive() { pause(3200ms) }

pub fn stop() { pause.stop() }

pub fn prefers_stillness() -> Bool { Window.matches_media("(prefers-reduced-motion: reduce)") }

action pause(time: Duration) {
  restart if running

  if not prefers_stillness() { await sleep(time) }
}
