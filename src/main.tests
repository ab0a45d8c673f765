// These tests run the real main on a fake terminal. Time is simulated, so waiting takes no time.
import sockets { FakeSignals }
import system { FakeDisk, FakeEnv, FakeLog, FakeStdin, FakeStdout }
import unix { FakeTerminal, SignalKind }
import extra/tui
import ./app { Mode }
import ./floor { Heading }

with Env = FakeEnv.new(),
  Fs, Disk, FileInfo, FileControl = FakeDisk.new(),
  Log = FakeLog.new(),
  Signals = FakeSignals.new(),
  Stdin = FakeStdin { input: [], stays_open: true },
  Stdout, Console = FakeStdout.new(),
  Terminal = FakeTerminal.new()

test "q quits, and the terminal is put back" {
  // If the q were lost, the program would rightly keep running.
  run_as_written()
  Stdin.after(1s, "\r")
  Stdin.after(2s, "q")
  expect main() == 0 and Terminal.mode is :normal
  expect Stdout.out.contains("Score")
}

test "Ctrl-C isn't a success, and the terminal is put back" {
  run_as_written()
  Stdin.after(1s, "\x03")
  expect main() == 130 and Terminal.mode is :normal
}

test "the terminal is put back after SIGTERM" {
  run_as_written()  // If the signal were lost, the program would rightly keep running.
  Signals.after(1s, :term)
  _ = main()
  expect Terminal.mode is :normal and Signals.exit_signal == :term
}

test "it says so if there's no terminal" {
  Terminal.attached = false
  expect main() == 1 and Log.lines.any(line => line.contains("can't use the terminal"))
}

// What a terminal shows after the program's output, if it showed a shell's prompt before.
fn shown_afterward() -> tui.Frame {
  var pane = tui.Pane.new(80, 24, 0)
  _ = pane.push("$ feedback\r\n".bytes)
  _ = pane.push(Stdout.out)
  _ = pane.push("$".bytes)
  pane.frame(0)
}

// The shell has its keyboard, its screen, its cursor and its colors again.
fn expect_terminal_is_back() {
  shown = shown_afterward()
  expect Terminal.mode is :normal
  expect shown.text().trim_end() == "$ feedback\n$" and shown.cursor == (1, 1)
  expect shown.runs()[1] == [tui.Run { text: "$" }]
}

// Types what leads to this screen. Returns when it will be there, and a word that it shows.
fn lead_to(mode: Mode) -> (Duration, Str) {
  if mode is not :title { Stdin.after(100ms, "\r") }
  if mode is :paused { Stdin.after(200ms, "p") }
  match mode {
    :title => (1s, "enter play")
    :playing => (1s, "Score")
    :paused => (1s, "Paused")
    :over => (80s, "Game over")
  }
}

test "Q and Ctrl-C give the terminal back from every screen" {
  run_as_written()
  Env.arguments = ["--seed", "16"]  // Standing still loses this run within 80 seconds.
  (time, word) = lead_to(each(Mode.all))
  (key, exit_code) = each(("q", 0), ("Q", 0), ("\x03", 130))
  Stdin.after(time, key)
  expect main() == exit_code and Stdout.out.contains(word)
  expect_terminal_is_back()
}

test "so does every signal that asks the program to stop" {
  run_as_written()
  (time, word) = lead_to(each(Mode.title, Mode.playing, Mode.paused))
  signal: SignalKind = each(:term, :int, :hup, :quit)
  Signals.after(time, signal)
  _ = main()
  expect Signals.exit_signal == signal and Stdout.out.contains(word)
  expect_terminal_is_back()
}

test "so does the end of the keyboard's input" {
  run_as_written()
  _ = lead_to(:playing)
  Stdin.stays_open = false
  expect main() == 130
  expect_terminal_is_back()
}

test "Esc pauses even if another key comes just after it" {
  run_as_written()
  Stdin.after(100ms, "\r")
  Stdin.after(1s, "\x1b")
  Stdin.after(1030ms, "d")
  Stdin.after(2s, "q")
  expect main() == 0 and Stdout.out.contains("Paused")
}

// What each key asks for: a way to run, or none if it pauses or carries on.
table Press | bytes: Str | heading: Heading? {
  escape    | "\x1b"     | none
  pause     | "p"        | none
  enter     | "\r"       | none
  up        | "\x1b[A"   | :up
  down      | "\x1bOB"   | :down
  left      | "H"        | :left
  right     | "d"        | :right
  space     | " "        | :still
}

type GapInMs = Int where 0 <= it <= 100

test "every key counts, however soon it comes after another" (presses: List<(Press, GapInMs)>) {
  run_as_written()
  var time = 100ms, is_paused = false, heading = Heading.still
  for (press, gap) in presses.first_items(10) {
    time += Duration.from_ms(gap)
    Stdin.after(time, press.bytes)
    match press.heading {
      some(way) => if not is_paused { heading = way }
      none => is_paused = not is_paused
    }
  }

  Stdin.after(time + 200ms, "q")
  var app = App.new(1)
  app.start_run()
  expect run_on_screen(edit app) is :quit
  expect (app.mode is :paused) == is_paused and app.run.heading == heading
}
