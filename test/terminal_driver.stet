// Runs the built program, PROGRAM, on a terminal of its own, for the scripts in this folder.
import exec
import net
import tasks
import extra/tui

// It's given a folder, so that it leaves the user's own tapes alone.
pub fn start_game(tapes: Path = "tapes") -> exec.Child {
  program = Env.get("PROGRAM") else panic("PROGRAM isn't set")
  options = exec.Start {
    input: :terminal,
    output: :terminal,
    error: :pipe,
    rows: 24,
    columns: 80,
    input_permit: exec.any_input(),
  }

  command: exec.Command = "{program} --seed 1 --tapes {exec.any_argument(tapes)}"
  :started(child) = exec.start(command, options) else panic("it didn't start")
  child
}

// Plays the program's output on `screen`, which is a terminal emulator, until that shows `text`.
pub fn wait_for(terminal: net.Conn, edit screen: tui.Pane, text: Str) {
  while not screen.frame(0).text().contains(text) {
    output = tasks.limit_waits(10s, () => terminal.next()) catch _ { none }
    _ = screen.push(output else panic("it didn't show {text}, but {screen.frame(0).text()}"))
  }
}
