// Runs the built program, PROGRAM, on a terminal of its own, for the scripts in this folder.
import exec
import net
import tasks
import extra/tui
import /src/library { Library }

// A child on a terminal. `screen` is an emulator, which has played all that was read from it.
pub type Sitting {
  pub child: exec.Child,
  pub terminal: net.ConnId,
  errors: net.ConnId?,
  screen: tui.Pane,
}

// It's given a folder, so that it leaves the user's own tapes alone.
pub fn start_game(tapes: Path = "tapes") -> Sitting {
  program = Env.get("PROGRAM") else panic("PROGRAM isn't set")
  start_at_prompt("{program} --seed 1 --tapes {exec.any_argument(tapes)}")
}

// Starts a command that runs the game, on a screen that shows a shell's prompt.
pub fn start_at_prompt(command: exec.Command) -> Sitting {
  var game = start(command, error: :pipe)
  _ = game.screen.push("$ feedback\r\n".bytes)
  game
}

// An interactive shell, which reports at once on a job that stops or ends.
pub fn start_shell() -> Sitting {
  start(exec.any_command(["bash", "--norc", "-b", "-i"]), error: :terminal)
}

fn start(command: exec.Command, take error: exec.Stdio) -> Sitting {
  options = exec.Start {
    input: :terminal,
    output: :terminal,
    error,
    rows: 24,
    columns: 80,
    input_permit: exec.any_input(),
  }

  :started(child) = exec.start(command, options) else panic("it didn't start")
  terminal = Exec.stream(child, :input) else panic("it has no terminal")
  Sitting { child, terminal, errors: Exec.stream(child, :error), screen: tui.Pane.new(80, 24, 0) }
}

pub fn Sitting.shown(self) -> Text { @screen.frame(0).text() }

// Forgets what the screen shows, so that only new output is looked at.
pub fn Sitting.clear(edit self) { @screen = tui.Pane.new(80, 24, 0) }

// Types the keys, and reads until the screen shows `text`.
pub fn Sitting.type_until(edit self, keys: Str, text: Str) {
  @terminal.add(keys.bytes)
  while not @shown().contains(text) {
    output = tasks.limit_waits(10s, () => @terminal.next()) catch _ { none }
    _ = @screen.push(output else panic("it didn't show {text}, but {@shown()}"))
  }
}

// The child can't end while its terminal's buffer is full.
pub fn Sitting.read_to_end(edit self) {
  while tasks.limit_waits(10s, () => @terminal.next()) is some(output) { _ = @screen.push(output) }
}

// Presses Q, and checks that the game ends cleanly.
pub fn Sitting.quit(edit self) {
  @terminal.add("q".bytes)
  @read_to_end()
  if not exec.wait_for_end(@child) is :exited(0) { panic("it didn't end cleanly") }
}

// All that the game wrote to standard error, once it has ended.
pub fn Sitting.last_words(self) -> Text {
  errors = @errors else panic("it has no standard error")
  var said = List<u8>()
  while tasks.limit_waits(10s, () => errors.next()) is some(words) { said.extend(words) }
  said.utf8_lossy()
}

pub fn Sitting.has_screen_back(self) -> Bool {
  @shown().trim_end() == "$ feedback" and @screen.frame(0).cursor is not none
}

pub fn Sitting.has_keyboard_back(self) -> Bool {
  :ok(modes) = Exec.modes(@terminal) else panic("the terminal has no modes")
  modes.has(:icanon)
}

pub fn scores_in(folder: Path) -> List<Int> {
  var library = Library.new(folder)
  library.refresh()
  library.shelf.entries.map(entry => Int(entry.tape.score))
}
