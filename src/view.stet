// What the screen shows, and what each key does.
import extra/term_ui as ui
import extra/tui { Key }
import ./floor { Heading }
import ./game { Game }
import ./scene

const steering_keys: List<(Key, Heading)> = [
  (:up, :up),
  (:down, :down),
  (:left, :left),
  (:right, :right),
  (:char(' '), :still),
]

// This runs again after every key or timer, so the state changes only inside a handler.
pub fn show(edit run: Game) {
  for (key, heading) in steering_keys {
    if ui.is_pressed(key) { run.steer(heading) }
  }

  if ui.is_pressed(:char('q')) { ui.quit() }
  if not run.is_over() and ui.every("tick", game.tick_time) { run.tick() }

  ui.label("♥".repeat(run.lives), align: :center)
  ui.canvas((edit frame) => scene.draw(edit frame, run))
  ui.label("arrows steer   space stop   q quit", align: :center)
}
