// Signals the built program, PROGRAM, while its terminal has stopped taking output.
import exec
import tasks
import unix { SignalKind }
import ./terminal_driver { scores_in, start_game }

// The terminal is read again this long after the signal, if at all.
fn sit_through(folder: Path, signal: SignalKind, comes_back_after: Duration?) {
  var game = start_game(folder)
  game.type_until("", "enter play")
  game.type_until("\ra", "Score 100")

  // The game's pictures fill the terminal's buffer meanwhile.
  _ = tasks.sleep(10s)
  _ = Exec.signal(game.child, signal, group: false)
  if comes_back_after is some(wait) {
    _ = tasks.sleep(wait)
    game.read_to_end()
    if not game.has_screen_back() { panic("{folder}: it left {game.shown()}") }
  }

  ending = tasks.limit_waits(20s, () => exec.wait_for_end(game.child))
  if ending != :killed(signal.number) { panic("{folder}: it didn't end by the signal") }
  scores = scores_in(folder)
  if scores != [100] { panic("{folder}: it left tapes of {scores}") }
  said = game.last_words()
  if said != "" { panic("{folder}: it said {said}") }
  if not game.has_keyboard_back() { panic("{folder}: it didn't give the keyboard back") }
}

const waits: List<Duration?> = [1s, 6s, 9s, none]

fn main() {
  tasks.each_index(2 * waits.size, index => {
    sit_through("./case-{index}", if index % 2 == 0 { :term } else { :hup }, waits[index / 2])
  })
}
