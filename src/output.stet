// What the view writes to the terminal, sent so that a terminal which has stopped taking output
// can't keep the game from saving.
//
// The screen's own `draw` finishes a frame even after a signal, and its `write` blocks every task.
// Here, whatever the terminal hasn't taken is set aside for later.
import screen_io { ScreenIo }
import terminal { Screen }

pub shared port Unsent = Backlog { add, take_all }

pub type Backlog { bytes: List<u8> = [] }

pub fn Backlog.new() -> Backlog { Backlog {} }

fn Backlog.add(edit self, bytes: [u8]) { @bytes.extend(bytes) }

fn Backlog.take_all(edit self) -> List<u8> { replace(edit @bytes, []) }

// Waits for the terminal to take all that's unsent. Returns false if the wait was cut short.
pub fn flush() -> Bool {
  bytes = Unsent.take_all()
  sent = match Stdout.write_unbuffered(bytes, more_ms: 0) {
    // A terminal that has been closed will never take it.
    :done | :failed(_) | :malformed => return true
    :torn(count) => count
    :canceled | :timed_out => 0
  }

  Unsent.add(bytes[sent..])
  false
}

// Provide this inside the screen's own provider.
pub data Interruptible { screen: read Screen }

pub Interruptible is ScreenIo {
  forward size, palette, is_full_screen, hold, release, read

  fn draw(self, text: Str) -> ScreenIo.draw {
    Unsent.add(text.bytes)
    _ = flush()
    :done
  }

  fn write(self, text: Str) { Unsent.add(text.bytes) }

  // When the program is resumed, the screen sets itself up again by a write that would block.
  fn wait_for_resize(self) -> ScreenIo.wait_for_resize {
    with Stdout = SetAside {} {
      if @screen.wait_for_resize() { :resized } else { :canceled }
    }
  }

  // The screen blocks as it suspends, so this first waits until the terminal is taking output.
  fn suspend(self) -> ScreenIo.suspend {
    if flush() { ScreenIo.suspend() } else { :canceled }
  }
}

data SetAside {}

SetAside is Stdout {
  forward flush, write_unbuffered

  fn write(self, bytes: [u8]) { Unsent.add(bytes) }
}
