// What the screen shows, and what each key does.
import extra/term_ui as ui
import extra/tui { Color, Key, Run, Style }
import ./dots
import ./floor { Heading }
import ./game { Game }
import ./palette
import ./scene

const steering_keys: List<(Key, Heading)> = [
  (:up, :up),
  (:down, :down),
  (:left, :left),
  (:right, :right),
  (:char(' '), :still),
]

// This runs again after every key or timer, so the state changes only inside a handler.
pub fn show(edit run: Game) {
  for (key, heading) in steering_keys {
    if ui.is_pressed(key) { run.steer(heading) }
  }

  if ui.is_pressed(:char('q')) { ui.quit() }
  if not run.is_over() and ui.every("tick", game.tick_time) { run.tick() }

  status_line(run)
  ui.canvas((edit frame) => scene.draw(edit frame, run))
  ui.label("arrows steer   space stop   q quit", align: :center)
}

fn status_line(run: Game) {
  lives = "♥".repeat(run.lives) + "·".repeat(game.starting_lives - run.lives)
  var parts: List<Run> = [
    colored(lives, palette.ember),
    colored("   Score {run.score.with_commas()}  ×{run.multiplier()}   Frames", palette.bright(0)),
  ]
  for depth in 1..=run.deepest() { parts.push(colored(" ■", palette.bright(depth))) }
  ui.styled_text(parts, wraps: false, align: :center)
}

fn colored(text: Str, color: Color) -> Run {
  Run { text, style: Style { color, background: dots.black } }
}
