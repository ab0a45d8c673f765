// feedback
//
// Plays Me and My Feedback on the terminal until the player quits.
import cli
import io
import screen_io { ScreenIo }
import settings
import sockets
import system
import tasks
import terminal
import unix { SignalKind }
import extra/term_ui as ui
import ./app { App }
import ./output
import ./view

// Steer a figure whose delayed copies repeat every move inside nested screens.
data Options {
  seed: Int?,        // start from this seed, to repeat a run
  tapes: cli.File?,  // keep the best runs in this folder
}

Options is cli.Cli { seed as "--seed N", tapes as "--tapes DIR" }

// After a signal and its save, a stalled terminal has ten seconds to come back and one to catch up.
const terminal_patience = 11s

// Any signal but SIGINT ends the program this long after it came, whatever is stuck. That's time
// for the slowest way out: three rounds of a read and ten saves, at 5s each, and then the terminal.
const time_to_stop = 3m

// Returns none if no folder was named and there's no home to look in.
fn tape_folder(options: Options) -> Path? {
  if options.tapes is some(folder) { return folder.path() }
  settings.path("HOME/.local/share/me-and-my-feedback") catch _ { none }
}

// Runs the view until it ends, and saves what there is to save.
fn play(edit app: App, screen: terminal.Screen) -> ui.Ending {
  app.refresh_tapes()

  // Esc pauses, so it has to count as a key even if another comes just after it.
  options = ui.Options { uses_mouse: false, uses_alt: false }
  ending = with ScreenIo = output.Interruptible { screen } {
    ui.run(edit app, options, (edit draft, edit provider) => with ui.View = edit provider {
      view.show(edit draft, output.Unsent.pace())
    })
  }

  // The save comes first, since the terminal may never take the rest.
  app.leave()
  _ = output.flush()
  ending
}

// The signals that ask the program to stop, less any that were being ignored when it started.
fn stop_signals() -> List<SignalKind> {
  kinds: List<SignalKind> = [:term, :int, :hup, :quit]
  :held(level, caught) = Signals.catch(kinds, mutes: false, time_to_stop.ms()) else return []
  _ = Signals.release(level, failed: false)
  caught
}

// Like `sockets.until_signal`, but a second SIGINT doesn't end the program in the middle of a save.
fn until_signal(work: fn() -> ui.Ending) -> (ui.Ending, SignalKind?) {
  sockets.ignore_signals([:int], () => sockets.receive_signals(stop_signals(), signals => {
    (ending, signal) = tasks.race(work, () => signals.next())

    // The screen's own cancel may have ended that wait before it saw the signal.
    (ending, signal else tasks.uncanceled(1s, () => signals.next(wait: 0s)))
  }))
}

// Reports any trouble with the tapes. If a signal stopped the program, it will exit by that signal.
fn prepare_to_exit(app: App, signal: SignalKind?) {
  if app.library.trouble() is some(line) { Log.line("feedback: {system.unquoted_line(line)}") }
  if signal is some(kind) { Signals.exit_with_signal(kind) }
}

// Takes over the terminal, plays, and then puts the terminal back.
fn run_on_screen(edit app: App) -> ui.Ending {
  ((ending, signal), strongest) = terminal.full_screen(time_to_stop, screen => {
    with ScreenIo = screen.io(), output.Unsent = output.Backlog.new() {
      (ending, signal) = until_signal(() => play(edit app, screen))

      // Leaving the screen would wait for a terminal that isn't coming back.
      if signal is some(kind) and not tasks.uncanceled(terminal_patience, output.flush) {
        prepare_to_exit(app, signal)
        tasks.quit(kind.exit_code())
      }

      (ending, signal)
    }
  })

  prepare_to_exit(app, strongest else signal)
  ending
}

pub fn main() -> u8 {
  options = cli.read<Options>("feedback") catch e { return cli.report(e) }
  var app = App.new(options.seed else Random.below(Int.max_value()), tape_folder(options))
  ending = run_on_screen(edit app) catch e {
    return io.report(1, "feedback: can't use the terminal: {e}")
  }

  match ending {
    :quit => 0
    :interrupted => 130  // as a shell reports Ctrl-C
  }
}
