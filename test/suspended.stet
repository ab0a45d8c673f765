// Stops the built program, PROGRAM, in a shell, signals it, and has the shell continue it.
import exec
import net
import tasks
import unix { Process, ProcessControl, SignalKind }
import ./terminal_driver { Sitting, scores_in, start_shell }

// A game that's continued in the background with no signal stops again, at another place.
data Case {
  signal: SignalKind = :int,
  command: Text,
  is_paused: Bool = true,
  is_stopped_by_key: Bool = true,
  stops_again: Bool = false,
}

// Types the keys, and waits for the text in what's written from then on.
fn type_afresh(edit shell: Sitting, keys: Str, text: Str) {
  shell.clear()
  shell.type_until(keys, text)
}

fn sit_through(folder: Str, case: Case) {
  var shell = start_shell()
  type_afresh(edit shell, "\"$PROGRAM\" --seed 1 --tapes {folder}\r", "enter play")
  type_afresh(edit shell, "\ra", "Score 100")
  if case.is_paused { type_afresh(edit shell, "p", "Paused") }

  :ok(game) = Exec.foreground(shell.terminal) else panic("{case}: it isn't in the foreground")
  if not case.is_stopped_by_key { _ = ProcessControl.signal(game, :stop) }
  type_afresh(edit shell, if case.is_stopped_by_key { "\x1a" } else { "" }, "Stopped")
  if case.stops_again { type_afresh(edit shell, "bg\r", "Stopped") }

  _ = ProcessControl.signal(game, case.signal)
  if case.command == "bg" {
    type_afresh(edit shell, "bg\r", if case.signal is :int { "Interrupt" } else { "Terminated" })
  } else {
    shell.terminal.add("fg\r".bytes)
    for _ in 0..100 {
      if Process.is_alive(game) { _ = tasks.within(100ms, () => drain(shell.terminal)) }
    }

    type_afresh(edit shell, "echo ended by $?.\r", "ended by {case.signal.exit_code()}.")
  }

  _ = take shell
  scores = scores_in("./{folder}")
  if scores != [100] { panic("{case}: it left tapes of {scores}") }
}

fn drain(terminal: net.Conn) {
  while (terminal.next() catch _ { none }) is not none {}
}

fn main() {
  var cases = List<Case>()
  for signal in [SignalKind.int, :term] {
    for command in ["bg", "fg"] {
      for way in 0..8 {
        cases.push(Case {
          signal,
          command,
          is_paused: way & 1 == 0,
          is_stopped_by_key: way & 2 == 0,
          stops_again: way & 4 != 0,
        })
      }
    }
  }

  tasks.each_index(cases.size, max_tasks: 8, index => sit_through("case-{index}", cases[index]))
}
