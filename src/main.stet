// feedback
//
// Plays Me and My Feedback on the terminal until the player quits.
import cli
import io
import screen_io { ScreenIo }
import settings
import system
import tasks
import terminal
import unix { SignalKind, Terminal }
import extra/term_ui as ui
import ./app { App }
import ./modes
import ./output
import ./stop { Stop }
import ./view

// Steer a figure whose delayed copies repeat every move inside nested screens.
data Options {
  seed: Int?,        // start from this seed, to repeat a run
  tapes: cli.File?,  // keep the best runs in this folder
}

Options is cli.Cli { seed as "--seed N", tapes as "--tapes DIR" }

// After a signal and its save, a stalled terminal has ten seconds to come back and one to catch up.
const terminal_patience = 11s

// Returns none if no folder was named and there's no home to look in.
fn tape_folder(options: Options) -> Path? {
  if options.tapes is some(folder) { return folder.path() }
  settings.path("HOME/.local/share/me-and-my-feedback") catch _ { none }
}

// Runs the view until it ends, and saves what there is to save.
fn play(edit app: App, display: output.Interruptible) -> ui.Ending {
  app.refresh_tapes()

  // Esc pauses, so it has to count as a key even if another comes just after it.
  options = ui.Options { uses_mouse: false, uses_alt: false }
  ending = with ScreenIo = display {
    ui.run(edit app, options, (edit draft, edit provider) => with ui.View = edit provider {
      view.show(edit draft, output.Unsent.pace())
    })
  }

  // The save comes first, since the terminal may never take the rest.
  app.leave()
  _ = output.flush()
  ending
}

// Takes over the terminal and plays. After a signal, putting the terminal back is left to do.
fn play_on_screen(edit app: App) -> (ui.Ending, SignalKind?) {
  with Terminal = modes.ShowingSigint {},
      Terminal = modes.BacklogFirst {},
      Terminal = modes.HeldAfterSignal.new(),
      Stdout = output.SetAside {} {
    terminal.full_screen(stop.time_limit, screen => with ScreenIo = screen.io() {
      var ending = ui.Ending.interrupted
      stop.until_signal(stop_signals => {
        ending = play(edit app, output.Interruptible { screen, stop_signals })
      })

      ending
    })
  }
}

// Plays, puts the terminal back, and reports any trouble with the tapes. If a signal stopped the
// program, it will exit by that signal.
pub fn run_on_screen(edit app: App) -> ui.Ending {
  with output.Unsent = output.Backlog.new(), Stop = stop.Request.new() {
    stop.within_time_limit(() => {
      (ending, strongest) = play_on_screen(edit app)
      if (strongest else Stop.signal()) is some(kind) {
        stop.ignoring_signals(() => { _ = tasks.uncanceled(terminal_patience, output.flush) })
        Signals.exit_with_signal(kind)
        _ = Terminal.set_input_mode(:normal)
      }

      if app.library.trouble() is some(line) { Log.line("feedback: {system.unquoted_line(line)}") }
      ending
    })
  }
}

pub fn main() -> u8 {
  options = cli.read<Options>("feedback") catch e { return cli.report(e) }
  var app = App.new(options.seed else Random.below(Int.max_value()), tape_folder(options))
  ending = run_on_screen(edit app) catch e {
    return io.report(1, "feedback: can't use the terminal: {e}")
  }

  match ending {
    :quit => 0
    :interrupted => 130  // as a shell reports Ctrl-C
  }
}
