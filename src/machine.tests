// Helpers for tests that start the real program, once or several times, on a simulated machine.
import sim
import extra/tui
import server/scenarios { HostProcess, main_host, start_command }
import ./library { Library }
import ./main
import ./player { key_for }
import ./tape { Tape }

// The machine's calls take no time, so that keys can be typed between two given ticks.
pub fn on_a_machine(scene: fn()) {
  run_as_written()
  sim.set_max_delay(0ms)
  scenarios.run(main.main, autostart: false, settings: ["HOME=/home/me"], scene)
}

pub fn screen(game: HostProcess) -> Text {
  var pane = tui.Pane.new(80, 24, 0)
  _ = pane.push(game.terminal_output().bytes)
  pane.frame(0).text()
}

// Returns halfway to the first tick.
pub fn open_game(arguments: Str = "--tapes tapes --seed 1") -> HostProcess {
  game = start_command(arguments, has_terminal: true)
  scenarios.wait(25ms)
  expect screen(game).contains("enter play")
  game
}

pub fn press(game: HostProcess, keys: Str) -> Text {
  game.type_text(keys)
  scenarios.wait(10ms)
  screen(game)
}

// Starts a run, and types this tape's steps. The terminal is tiny meanwhile, to make that quick.
pub fn play(game: HostProcess, steps: Tape) {
  game.resize(1, 1)
  game.type_text("\r")
  for move in steps.moves {
    game.type_text(key_for(move.heading))
    if move.wants_swap { game.type_text("n") }
    scenarios.wait(50ms)
  }

  game.resize(80, 24)
  scenarios.wait(1ms)
}

pub fn stand_until_over(game: HostProcess) {
  game.resize(1, 1)
  game.type_text(" ")
  scenarios.wait(3m)
  game.resize(80, 24)
  scenarios.wait(1ms)
  expect screen(game).contains("Game over")
}

// Waits for the game to give the terminal back, and returns what it left there.
pub fn last_words(game: HostProcess, exit_code: Int = 0) -> Text {
  expect game.wait_for_exit(10s) == exit_code
  screen(game).trim()
}

pub fn quit(game: HostProcess) -> Text {
  game.type_text("q")
  last_words(game)
}

pub fn kept_in(folder: Path) -> Library {
  var library = Library.new(folder)
  main_host().run_function(() => library.refresh())
  library
}

pub fn tapes_in(folder: Path) -> List<Tape> {
  kept_in(folder).shelf.entries.map(entry => entry.tape.value)
}

pub fn keep_in(folder: Path, tapes: [Tape]) {
  var library = Library.new(folder)
  for tape in tapes { _ = main_host().run_function(() => library.keep(tape)) }
}
