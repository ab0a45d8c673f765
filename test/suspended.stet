// Stops the built program, PROGRAM, in a shell, signals it, and has the shell continue it.
import exec
import net
import tasks
import unix { Process, ProcessControl, SignalKind }
import extra/tui
import /src/library { Library }
import ./terminal_driver { wait_for }

// A game that's continued in the background with no signal stops again, at another place.
data Case {
  signal: SignalKind = :int,
  command: Text,
  is_paused: Bool = true,
  is_stopped_by_key: Bool = true,
  stops_again: Bool = false,
}

// Types the keys, and waits for the text in what's written from then on.
fn type_until(terminal: net.Conn, keys: Str, text: Str) {
  var screen = tui.Pane.new(80, 24, 0)
  terminal.add(keys.bytes)
  wait_for(terminal, edit screen, text)
}

fn sit_through(folder: Str, case: Case) {
  options = exec.Start {
    input: :terminal,
    output: :terminal,
    error: :terminal,
    rows: 24,
    columns: 80,
    input_permit: exec.any_input(),
  }

  shell_command = exec.any_command(["bash", "--norc", "-b", "-i"])
  :started(shell) = exec.start(shell_command, options) else panic("the shell didn't start")
  terminal = Exec.stream(shell, :input) else panic("it has no terminal")
  type_until(terminal, "\"$PROGRAM\" --seed 1 --tapes {folder}\r", "enter play")
  type_until(terminal, "\ra", "Score 100")
  if case.is_paused { type_until(terminal, "p", "Paused") }

  :ok(game) = Exec.foreground(terminal) else panic("{case}: it isn't in the foreground")
  if not case.is_stopped_by_key { _ = ProcessControl.signal(game, :stop) }
  type_until(terminal, if case.is_stopped_by_key { "\x1a" } else { "" }, "Stopped")
  if case.stops_again { type_until(terminal, "bg\r", "Stopped") }

  _ = ProcessControl.signal(game, case.signal)
  if case.command == "bg" {
    type_until(terminal, "bg\r", if case.signal is :int { "Interrupt" } else { "Terminated" })
  } else {
    terminal.add("fg\r".bytes)
    for _ in 0..100 {
      if Process.is_alive(game) { _ = tasks.within(100ms, () => drain(terminal)) }
    }

    type_until(terminal, "echo ended by $?.\r", "ended by {case.signal.exit_code()}.")
  }

  _ = take shell
  var library = Library.new("./{folder}")
  library.refresh()
  scores = library.shelf.entries.map(entry => Int(entry.tape.score))
  if scores != [100] { panic("{case}: it left tapes of {scores}") }
}

fn drain(terminal: net.Conn) {
  while (terminal.next() catch _ { none }) is not none {}
}

fn main() {
  var cases = List<Case>()
  for signal in [SignalKind.int, :term] {
    for command in ["bg", "fg"] {
      for way in 0..8 {
        cases.push(Case {
          signal,
          command,
          is_paused: way & 1 == 0,
          is_stopped_by_key: way & 2 == 0,
          stops_again: way & 4 != 0,
        })
      }
    }
  }

  tasks.each_index(cases.size, max_tasks: 8, index => sit_through("case-{index}", cases[index]))
}
