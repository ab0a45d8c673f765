// What the screen shows, and what each key does.
import extra/term_ui as ui
import extra/tui { Color, Key, Run, Style }
import ./dots
import ./floor { Heading }
import ./game { Game }
import ./palette
import ./hints
import ./scene
import ./tunnel { ticks_per_second }

const steering_keys: List<(Key, Heading)> = [
  (:up, :up),
  (:down, :down),
  (:left, :left),
  (:right, :right),
  (:char(' '), :still),
]

// This runs again after every key or timer, so the state changes only inside a handler.
pub fn show(edit run: Game) {
  for (key, heading) in steering_keys {
    if ui.is_pressed(key) { run.steer(heading) }
  }

  if ui.is_pressed(:char('q')) { ui.quit() }
  if not run.is_over() and ui.every("tick", game.tick_time) { run.tick() }

  status_line(run)
  ui.canvas((edit frame) => scene.draw(edit frame, run))
  news_line(run)
}

fn status_line(run: Game) {
  lives = "♥".repeat(run.lives) + "·".repeat(game.starting_lives - run.lives)
  var parts: List<Run> = [
    colored(lives, palette.ember),
    colored("   Score {run.score.with_commas()}  ×{run.multiplier()}   Frames", palette.bright(0)),
  ]
  for depth in 1..=run.deepest() { parts.push(colored(" ■", palette.bright(depth))) }
  ui.styled_text(parts, wraps: false, align: :center)
}

// Tells of whatever matters most just now, or else lists the keys.
fn news_line(run: Game) { ui.styled_text([news(run)], wraps: false, align: :center) }

fn news(run: Game) -> Run {
  if run.last_burn is some(burn) and run.is_shielded() {
    if burn.depth == 0 { return colored("A spark burned you!", palette.fire) }
    return colored("A spark burned your copy from {burn.depth} s ago!", palette.fire)
  }

  if run.last_catch is some(caught) and run.now - caught.tick < 2 * ticks_per_second {
    return colored(
      "{caught.targets.size} together!  +{caught.points.with_commas()}",
      palette.bright(0),
    )
  }

  if hints.visited_count(run.group, run.trail) == run.group.targets.size {
    return colored("That's it. Now watch your copies…", palette.bright(0))
  }

  if tunnel.next_frame_in(run.now) is some(wait) and wait <= scene.preview_time {
    seconds = wait.ceil_div(ticks_per_second)
    return colored("A deeper frame opens in {seconds}", palette.bright(run.deepest() + 1))
  }

  colored("arrows steer   space stop   q quit", palette.faint(0))
}

fn colored(text: Str, color: Color) -> Run {
  Run { text, style: Style { color, background: dots.black } }
}
