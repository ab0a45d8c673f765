// One pass of the user interface: the keys, then the clock, and then the picture.
import ./app { App }
import ./keys
import ./output { Pace }
import ./screens
import ./ticker

// This runs again after every key or timer, so the state changes only inside a handler.
pub fn show(edit state: App, pace: Pace = Pace {}) {
  keys.handle(edit state)
  ticker.tick_if_due(edit state, pace)
  screens.draw(state)
}
