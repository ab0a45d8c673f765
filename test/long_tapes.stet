// Gives the built program, PROGRAM, ten tapes of an hour each, and goes to the end of one and back.
// Before that, it does the same with an hour in which N is pressed at every tick.
import /src/game { Game }
import /src/library { Library }
import /src/tape { Tape }
import ./terminal_driver { start_game }

fn an_hour(seed: Int, is_swapping: Bool = false) -> Tape {
  var run = Game.new(seed), tape = Tape.new(seed)
  while tape.seconds() < 3600 {
    run.steer_along_route()
    if is_swapping { run.ask_for_swap() }
    tape.record_tick(edit run)
  }

  tape
}

// Starts the program, and waits for each text after typing its keys.
fn sit_through(steps: [(Text, Text)]) {
  var game = start_game()
  for (keys, text) in steps { game.type_until(keys, text) }
  game.quit()
}

fn main() {
  var library = Library.new("tapes")
  _ = library.keep(an_hour(0, is_swapping: true))
  sit_through([
    ("", "enter play"),
    ("t", "1       2,857,000      265      3600"),
    ("\rp", "/ 60:00   Paused"),
    ("d".repeat(720), "Score 2,857,000"),
    ("a", "Tape 59:55 / 60:00"),
  ])

  for seed in 0..10 { _ = library.keep(an_hour(seed)) }
  if library.trouble() is some(line) { panic("{line}") }
  sit_through([
    ("", "enter play"),
    ("t", "10      97,407,000      441      3600"),
    ("\rp", "/ 60:00   Paused"),
    ("d".repeat(720), "Score 101,429,000  ×451   Tape 60:00 / 60:00"),
    ("a", "Tape 59:55 / 60:00"),
    ("\r", "Best 101,429,000   Frames ■ ■ ■ ■ ■ ■"),
  ])
}
