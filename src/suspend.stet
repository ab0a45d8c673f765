// Stopping at Ctrl-Z, and carrying on afterward. modes.stet gives the order of the screen's calls.
import screen_io { ScreenIo }
import sockets { SignalQueue, Signals }
import tasks
import terminal { Screen }
import unix { InputMode, Terminal }
import ./output
import ./stop

// The screen writes its leaving and stops the program in one call, with no wait between the two.
// The bytes would still be in the backlog, and the shell would be left on the game's screen. So the
// call is made twice: first for its bytes, and then for its stop, once the terminal has taken
// those.
pub fn leave_and_stop(screen: Screen) -> ScreenIo.suspend {
  add_leaving_to_backlog(screen)
  if not output.flush() { return :canceled }
  with Terminal = AlreadyLeft {}, ScreenIo = screen.io() { ScreenIo.suspend() }
}

// The call is meant to fail. After `:busy` the screen would wait a moment for a signal, which the
// limit skips.
fn add_leaving_to_backlog(screen: Screen) {
  with Terminal = DryRun {} {
    tasks.limit_waits(0s, () => screen.suspend()) catch _ {}
  }
}

// Refuses `:stopped`, so that the program doesn't stop, and then `:full_screen`, so that the screen
// doesn't write the bytes that enter it again. `:busy` is how a real terminal refuses a job in the
// background, so it's the failure that the screen is documented to expect here.
data DryRun {}

DryRun is Terminal {
  forward is_terminal, size, set_exit_sequence, redirect_output, restore_output

  fn set_input_mode(self, _mode: InputMode) -> Terminal.set_input_mode { :failed(:busy) }
}

// Drops the second copy of the leaving, which would otherwise be sent when the game carries on.
data AlreadyLeft {}

AlreadyLeft is Terminal {
  forward is_terminal, size, set_exit_sequence, redirect_output, restore_output

  fn set_input_mode(self, mode: InputMode) -> Terminal.set_input_mode {
    if mode is :stopped { _ = output.take_unsent() }
    Terminal.set_input_mode(mode)
  }
}

// Waits until the terminal is resized or the program is continued. At SIGCONT the screen sets its
// mode again at once, so a signal that came while the program was stopped has to be noted before
// that.
pub fn wait_for_redraw(screen: Screen, stop_signals: SignalQueue) -> ScreenIo.wait_for_resize {
  with Signals = stop.InOrder { stop_signals } {
    if screen.wait_for_resize() { :resized } else { :canceled }
  }
}
