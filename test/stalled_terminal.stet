// Signals the built program, PROGRAM, while its terminal has stopped taking output.
import exec
import tasks
import unix { SignalKind }
import extra/tui
import /src/library { Library }
import ./terminal_driver { start_game, wait_for }

// The terminal is read again this long after the signal, if at all.
fn sit_through(folder: Path, signal: SignalKind, comes_back_after: Duration?) {
  child = start_game(folder)
  terminal = Exec.stream(child, :input) else panic("it has no terminal")
  errors = Exec.stream(child, :error) else panic("it has no standard error")
  var screen = tui.Pane.new(80, 24, 0)
  _ = screen.push("$ feedback\r\n".bytes)
  wait_for(terminal, edit screen, "enter play")
  terminal.add("\ra".bytes)
  wait_for(terminal, edit screen, "Score 100")

  // The game's pictures fill the terminal's buffer meanwhile.
  _ = tasks.sleep(10s)
  _ = Exec.signal(child, signal, group: false)
  if comes_back_after is some(wait) {
    _ = tasks.sleep(wait)
    while tasks.limit_waits(10s, () => terminal.next()) is some(output) { _ = screen.push(output) }
  }

  ending = tasks.limit_waits(20s, () => exec.wait_for_end(child))
  if ending != :killed(signal.number) { panic("{folder}: it didn't end by the signal") }
  var library = Library.new(folder)
  library.refresh()
  scores = library.shelf.entries.map(entry => Int(entry.tape.score))
  if scores != [100] { panic("{folder}: it left tapes of {scores}") }
  if errors.next() is some(words) { panic("{folder}: it said {words.utf8_lossy()}") }

  :ok(modes) = Exec.modes(terminal) else panic("the terminal has no modes")
  if not modes.has(:icanon) { panic("{folder}: it didn't give the keyboard back") }
  shown = screen.frame(0)
  is_back = shown.text().trim_end() == "$ feedback" and shown.cursor is not none
  if comes_back_after is not none and not is_back { panic("{folder}: it left {shown.text()}") }
}

const waits: List<Duration?> = [1s, 6s, 9s, none]

fn main() {
  tasks.each_index(2 * waits.size, index => {
    sit_through("./case-{index}", if index % 2 == 0 { :term } else { :hup }, waits[index / 2])
  })
}
