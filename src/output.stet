// What the view writes to the terminal, sent so that a terminal which has stopped taking output
// can't keep the game from saving, and so that the game knows when to wait for it.
//
// The screen's own `draw` finishes a frame even after a signal, and its writes block every task.
// Here, whatever the terminal hasn't taken is set aside for later.
import screen_io { ScreenIo }
import sockets { SignalQueue }
import tasks
import terminal { Screen }
import unix { InputMode, Terminal }
import ./stop
import ./tunnel

// How the terminal is keeping up. A picture is late if it took a tick or more to go.
pub data Pace { has_taken_all: Bool = true, late_pictures: Size = 0 }

pub shared port Unsent = Backlog { add, bytes, remove_first, count_late_picture, pace }

pub type Backlog { unsent: List<u8> = [], late_pictures: Size = 0 }

pub fn Backlog.new() -> Backlog { Backlog {} }

fn Backlog.add(edit self, bytes: [u8]) { @unsent.extend(bytes) }

fn Backlog.bytes(self) -> List<u8> { @unsent }

fn Backlog.remove_first(edit self, count: Size) { @unsent.remove_range(0, count) }

fn Backlog.count_late_picture(edit self) { @late_pictures += 1 }

fn Backlog.pace(self) -> Pace {
  Pace { has_taken_all: @unsent.is_empty(), late_pictures: @late_pictures }
}

// Waits for the terminal to take all that's unsent. Returns false if the wait was cut short.
pub fn flush() -> Bool {
  bytes = Unsent.bytes()
  match Stdout.write_unbuffered(bytes, more_ms: 0) {
    :done => Unsent.remove_first(bytes.size)
    // A terminal that has been closed will never take it.
    :failed(_) | :malformed => {}
    :torn(count) => {
      Unsent.remove_first(count)
      return false
    }
    :canceled | :timed_out => return false
  }

  true
}

pub fn take_unsent() -> List<u8> {
  bytes = Unsent.bytes()
  Unsent.remove_first(bytes.size)
  bytes
}

// Provide this inside the screen's own provider.
pub data Interruptible { screen: read Screen, stop_signals: read SignalQueue }

pub Interruptible is ScreenIo {
  forward size, palette, is_full_screen, hold, release, read, write

  fn draw(self, text: Str) -> ScreenIo.draw {
    start = Clock.monotonic()
    Unsent.add(text.bytes)
    _ = flush()
    if Clock.monotonic() - start >= tunnel.tick_time { Unsent.count_late_picture() }
    :done
  }

  // When the program is resumed, the screen sets its mode again, so modes.stet has to know by then.
  fn wait_for_resize(self) -> ScreenIo.wait_for_resize {
    with Signals = stop.InOrder { stop_signals: @stop_signals } {
      if @screen.wait_for_resize() { :resized } else { :canceled }
    }
  }

  // The screen can't wait between leaving and stopping, so a dry run first gets its bytes sent.
  fn suspend(self) -> ScreenIo.suspend {
    with Terminal = DryRun {} {
      tasks.limit_waits(0s, () => @screen.suspend()) catch _ {}
    }

    if not flush() { return :canceled }
    with Terminal = AlreadyLeft {} {
      with ScreenIo = @screen.io() { ScreenIo.suspend() }
    }
  }
}

// Drops the bytes that leave the screen, which the dry run has sent.
data AlreadyLeft {}

AlreadyLeft is Terminal {
  forward is_terminal, size, set_exit_sequence, redirect_output, restore_output

  fn set_input_mode(self, mode: InputMode) -> Terminal.set_input_mode {
    if mode is :stopped { _ = take_unsent() }
    Terminal.set_input_mode(mode)
  }
}

data DryRun {}

DryRun is Terminal {
  forward is_terminal, size, set_exit_sequence, redirect_output, restore_output

  fn set_input_mode(self, _mode: InputMode) -> Terminal.set_input_mode { :failed(:busy) }
}

// Sends the screen's own writes to the backlog, so that they can't block.
pub data SetAside {}

pub SetAside is Stdout {
  forward flush, write_unbuffered

  fn write(self, bytes: [u8]) { Unsent.add(bytes) }
}
