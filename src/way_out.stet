// Plays on the terminal, and gives it back however the player leaves. A stalled terminal must never
// cost a run, so the save always comes before any wait for the terminal.
//
// Q, Ctrl-C or the end of input:
// 1. The view ends.
// 2. The run is saved (`play_and_save`).
// 3. The terminal has as long as it needs to take the backlog of output (`play_and_save`).
// 4. The screen is left and the keyboard is put back (`play_on_screen`). If the terminal stalls
//    just here, a signal ends the program only at its three-minute limit.
// 5. Any trouble with the tapes is reported, and main returns its exit code.
//
// SIGTERM, SIGINT, SIGHUP, SIGQUIT or closing the terminal, at any time before step 4 above:
// 1. The three-minute limit begins, and every wait for the terminal is canceled (stop.stet). That
//    ends the view.
// 2. The run is saved, which no signal can cut short (`play_and_save`).
// 3. The bytes that leave the screen join the backlog, and the mode stays as it is (modes.stet).
// 4. The terminal has 11 seconds to take the backlog, and then the keyboard is put back
//    (`leave_by_signal`).
// 5. Any trouble with the tapes is reported, and the program ends by that signal when main returns.
//
// Ctrl-Z (suspend.stet):
// 1. The terminal is waited for until it has left the screen. A signal ends that wait, as above.
// 2. The keyboard is put back, and the program stops. Nothing is saved.
// 3. Once it's continued, it takes the screen again, unless a signal came meanwhile.
import screen_io { ScreenIo }
import sockets { SignalQueue }
import system
import tasks
import terminal { Screen }
import unix { SignalKind, Terminal }
import extra/term_ui as ui
import ./app { App }
import ./modes
import ./output
import ./stop { Stop }
import ./suspend
import ./view

// After a signal and its save, a stalled terminal has ten seconds to come back and one to catch up.
const terminal_patience = 11s

// If a signal stopped the game, the program will end by that signal, whatever main returns.
pub fn play_and_leave(edit app: App) -> ui.Ending {
  with output.Unsent = output.Backlog.new(), Stop = stop.Request.new() {
    stop.within_time_limit(() => {
      (ending, signal) = play_on_screen(edit app)
      if signal is some(kind) { leave_by_signal(kind) }
      if app.library.trouble() is some(line) { Log.line("feedback: {system.unquoted_line(line)}") }
      ending
    })
  }
}

// Takes the screen, plays and leaves it. If this returns a signal, the leaving may only have begun.
fn play_on_screen(edit app: App) -> (ui.Ending, SignalKind?) {
  var ending = ui.Ending.interrupted

  // The screen's calls reach the last of these first.
  (_, seen_by_screen) = with Terminal = modes.ShowingSigint {},
      Terminal = modes.BacklogFirst {},
      Terminal = modes.HeldAfterSignal.new(),
      Stdout = output.SetAside {} {
    terminal.full_screen(stop.time_limit, screen => {
      stop.until_signal(stop_signals => {
        ending = play_and_save(edit app, Display { screen, stop_signals })
      })
    })
  }

  // Neither knows of every signal. SIGINT is kept from the screen during play, and `Stop` doesn't
  // hear of the others once play is over. If both know of one, the screen's wins, as it has the
  // strongest.
  (ending, seen_by_screen else Stop.signal())
}

fn play_and_save(edit app: App, display: Display) -> ui.Ending {
  app.refresh_tapes()
  ending = show_view(edit app, display)
  app.leave()
  _ = output.flush()
  ending
}

fn show_view(edit app: App, display: Display) -> ui.Ending {
  // Esc pauses, so it has to count as a key even if another comes just after it.
  options = ui.Options { uses_mouse: false, uses_alt: false }
  with ScreenIo = display.screen.io(), ScreenIo = display {
    ui.run(edit app, options, (edit draft, edit provider) => with ui.View = edit provider {
      view.show(edit draft, output.Unsent.pace())
    })
  }
}

fn leave_by_signal(kind: SignalKind) {
  // A further signal takes none of the terminal's time away.
  stop.ignoring_signals(() => { _ = tasks.uncanceled(terminal_patience, output.flush) })

  // The runtime has to know of the signal first, or setting a mode from the background would stop
  // the program.
  Signals.exit_with_signal(kind)
  _ = Terminal.set_input_mode(:normal)
}

// What the view draws on. It's the screen's own provider, but for the calls in which that could
// keep a signal waiting.
data Display { screen: read Screen, stop_signals: read SignalQueue }

Display is ScreenIo {
  forward size, palette, is_full_screen, hold, release, read, write

  fn draw(self, text: Str) -> ScreenIo.draw {
    output.send_picture(text)
    :done
  }

  fn suspend(self) -> ScreenIo.suspend { suspend.leave_and_stop(@screen) }

  fn wait_for_resize(self) -> ScreenIo.wait_for_resize {
    suspend.wait_for_redraw(@screen, @stop_signals)
  }
}
