// Fakes for running the game in the test's own process, by `with main`, and helpers to look at
// them. Time is simulated, so waiting takes no time.
import sockets { FakeSignals }
import system { FakeDisk, FakeEnv, FakeLog, FakeStdin, FakeStdout }
import tasks
import unix { FakeTerminal }
import extra/tui
import ./app { Mode }
import ./library { Library }

with Env = FakeEnv.new(),
  Fs, Disk, FileInfo, FileControl = FakeDisk.new(),
  Log = FakeLog.new(),
  Signals = FakeSignals.new(),
  Stdin = FakeStdin { input: [], stays_open: true },
  Stdout, Console = FakeStdout.new(),
  Terminal = FakeTerminal.new()

// The fake's own read doesn't notice keys that are pressed while it waits.
pub data Keyboard {}

pub Keyboard is Stdin {
  forward read_into, open_file, stat_file

  fn read(self, max_bytes: Int) -> Stdin.read {
    while Stdin.input.is_empty() and tasks.sleep(5ms) is :woke {}
    Stdin.read(max_bytes)
  }
}

pub fn set_arguments(take arguments: List<Text>) { Env.arguments = arguments }

pub fn wait(time: Duration) { _ = tasks.sleep(time) }

pub fn press(keys: Str) { Stdin.input.extend(keys) }

pub fn screen() -> Text {
  var pane = tui.Pane.new(80, 24, 0)
  _ = pane.push(Stdout.out)
  pane.frame(0).text()
}

pub fn has_tape() -> Bool { Fs.files.keys().any(path => path.ends_with(".tape")) }

// What a terminal shows after the program's output, if it showed a shell's prompt before.
pub fn shown_afterward() -> tui.Frame {
  var pane = tui.Pane.new(80, 24, 0)
  _ = pane.push("$ feedback\r\n".bytes)
  _ = pane.push(Stdout.out)
  _ = pane.push("$".bytes)
  pane.frame(0)
}

// The shell has its keyboard, its screen, its cursor and its colors again.
pub fn expect_terminal_is_back() {
  shown = shown_afterward()
  expect Terminal.mode is :normal
  expect shown.text().trim_end() == "$ feedback\n$" and shown.cursor == (1, 1)
  expect shown.runs()[1] == [tui.Run { text: "$" }]
}

// Types what leads to this screen. Returns when it will be there, and a word that it shows.
pub fn lead_to(mode: Mode) -> (Duration, Str) {
  if mode is not :title { Stdin.after(100ms, "\r") }
  if mode is :paused { Stdin.after(200ms, "p") }
  match mode {
    :title => (1s, "enter play")
    :playing => (1s, "Score")
    :paused => (1s, "Paused")
    :over => (80s, "Game over")
  }
}

// Starts seed 1's run, and returns at tick 40.
pub fn score_100() {
  press("\ra")
  wait(550ms)
  press(" ")
  wait(1450ms)
  expect screen().contains("Score 100")
}

// The scores of the tapes in the folder "tapes".
pub fn kept_scores() -> List<Int> {
  var library = Library.new("tapes")
  library.refresh()
  library.shelf.entries.map(entry => Int(entry.tape.score))
}
