// feedback
//
// Plays Me and My Feedback on the terminal until the player quits.
import cli
import io
import screen_io { ScreenIo }
import settings
import system
import terminal
import extra/term_ui as ui
import ./app { App }
import ./view

// Steer a figure whose delayed copies repeat every move inside nested screens.
data Options {
  seed: Int?,        // start from this seed, to repeat a run
  tapes: cli.File?,  // keep the best runs in this folder
}

Options is cli.Cli { seed as "--seed N", tapes as "--tapes DIR" }

// How long the program has to finish after a signal such as SIGTERM. Saving may take 5s of it.
const time_to_stop = 7s

// Returns none if no folder was named and there's no home to look in.
fn tape_folder(options: Options) -> Path? {
  if options.tapes is some(folder) { return folder.path() }
  settings.path("HOME/.local/share/me-and-my-feedback") catch _ { none }
}

// Takes over the terminal, runs the view until it ends, and then puts the terminal back.
fn run_on_screen(edit app: App) -> ui.Ending {
  (ending, received) = terminal.full_screen(time_to_stop, screen => with ScreenIo = screen.io() {
    app.refresh_tapes()

    // Esc pauses, so it has to count as a key even if another comes just after it.
    options = ui.Options { uses_mouse: false, uses_alt: false }
    ending = ui.run(edit app, options, (edit draft, edit provider) => with ui.View = edit provider {
      view.show(edit draft)
    })

    // Until the screen is left, a second Ctrl-C or hangup can't interrupt this.
    app.leave()
    ending
  })

  if app.library.trouble() is some(line) { Log.line("feedback: {system.unquoted_line(line)}") }

  // If a signal stopped the program, it exits by that signal once main has returned.
  if received is some(signal) { Signals.exit_with_signal(signal) }
  ending
}

pub fn main() -> u8 {
  options = cli.read<Options>("feedback") catch e { return cli.report(e) }
  var app = App.new(options.seed else Random.below(Int.max_value()), tape_folder(options))
  ending = run_on_screen(edit app) catch e {
    return io.report(1, "feedback: can't use the terminal: {e}")
  }

  match ending {
    :quit => 0
    :interrupted => 130  // as a shell reports Ctrl-C
  }
}
