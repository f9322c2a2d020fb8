// Plays a race in slow motion. Every race takes as long to watch, however fast it really is.

const playing_ms = 1500.0

// This runs from 0, when the fault strikes, to 1, when the winner opens.
pub var progress = 1.0
pub live is_over = @progress >= 1.0

pub action play() {
  restart if running

  @progress = if Window.matches_media("(prefers-reduced-motion: reduce)") { 1.0 } else { 0.0 }
  start = await Window.next_frame()
  while not @is_over {
    now = await Window.next_frame()
    @progress = min((now - start) / playing_ms, 1.0)
  }
}
