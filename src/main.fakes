// Fakes for running the game in the test's own process, by `with main`, and helpers to look at
// them. Time is simulated, so waiting takes no time.
import sockets { FakeSignals }
import system { FakeDisk, FakeEnv, FakeLog, FakeStdin, FakeStdout }
import tasks
import unix { FakeTerminal }
import extra/tui
import ./app { Mode }

with Env = FakeEnv.new(),
  Fs, Disk, FileInfo, FileControl = FakeDisk.new(),
  Log = FakeLog.new(),
  Signals = FakeSignals.new(),
  Stdin = FakeStdin { input: [], stays_open: true },
  Stdout, Console = FakeStdout.new(),
  Terminal = FakeTerminal.new()

pub fn wait(time: Duration) { _ = tasks.sleep(time) }

pub fn press(keys: Str) { Stdin.input.extend(keys) }

pub fn screen() -> Text {
  var pane = tui.Pane.new(80, 24, 0)
  _ = pane.push(Stdout.out)
  pane.frame(0).text()
}

pub fn has_tape() -> Bool { Fs.files.keys().any(path => path.ends_with(".tape")) }

// What a terminal shows after the program's output, if it showed a shell's prompt before.
pub fn shown_afterward() -> tui.Frame {
  var pane = tui.Pane.new(80, 24, 0)
  _ = pane.push("$ feedback\r\n".bytes)
  _ = pane.push(Stdout.out)
  _ = pane.push("$".bytes)
  pane.frame(0)
}

// The shell has its keyboard, its screen, its cursor and its colors again.
pub fn expect_terminal_is_back() {
  shown = shown_afterward()
  expect Terminal.mode is :normal
  expect shown.text().trim_end() == "$ feedback\n$" and shown.cursor == (1, 1)
  expect shown.runs()[1] == [tui.Run { text: "$" }]
}

// Types what leads to this screen. Returns when it will be there, and a word that it shows.
pub fn lead_to(mode: Mode) -> (Duration, Str) {
  if mode is not :title { Stdin.after(100ms, "\r") }
  if mode is :paused { Stdin.after(200ms, "p") }
  match mode {
    :title => (1s, "enter play")
    :playing => (1s, "Score")
    :paused => (1s, "Paused")
    :over => (80s, "Game over")
  }
}
