// The game's clock.
import extra/term_ui as ui
import ./app { App }
import ./output { Pace }
import ./tunnel

// Moves the top screen on by a tick, if it moves and one is due.
pub fn tick_if_due(edit state: App, pace: Pace) {
  if state.review.is_open() {
    if state.review.is_moving() and is_tick_due(pace) { state.review.tick() }
  } else if state.is_moving() and is_tick_due(pace) {
    state.tick()
  }
}

// The screen's timers go on while a picture waits for the terminal, so those beats are dropped.
// After a late picture the beat starts afresh, so that keys pressed meanwhile come before the tick.
fn is_tick_due(pace: Pace) -> Bool {
  ui.every("tick {pace.late_pictures}", tunnel.tick_time) and pace.has_taken_all
}
