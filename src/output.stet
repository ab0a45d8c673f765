// What's written to the terminal goes through a backlog, so that a terminal which has stopped
// taking output can't keep the game from saving, and so that the game knows when to wait for it.
import ./tunnel

// How the terminal is keeping up. A picture is late if it took a tick or more to go.
pub data Pace { has_taken_all: Bool = true, late_pictures: Size = 0 }

pub shared port Unsent = Backlog { add, bytes, remove_first, count_late_picture, pace }

pub type Backlog { unsent: List<u8> = [], late_pictures: Size = 0 }

pub fn Backlog.new() -> Backlog { Backlog {} }

fn Backlog.add(edit self, bytes: [u8]) { @unsent.extend(bytes) }

fn Backlog.bytes(self) -> List<u8> { @unsent }

fn Backlog.remove_first(edit self, count: Size) { @unsent.remove_range(0, count) }

fn Backlog.count_late_picture(edit self) { @late_pictures += 1 }

fn Backlog.pace(self) -> Pace {
  Pace { has_taken_all: @unsent.is_empty(), late_pictures: @late_pictures }
}

// Waits for the terminal to take all that's unsent. Returns false if the wait was cut short.
pub fn flush() -> Bool {
  bytes = Unsent.bytes()
  match Stdout.write_unbuffered(bytes, more_ms: 0) {
    :done => Unsent.remove_first(bytes.size)
    // A terminal that has been closed will never take it.
    :failed(_) | :malformed => {}
    :torn(count) => {
      Unsent.remove_first(count)
      return false
    }
    :canceled | :timed_out => return false
  }

  true
}

pub fn take_unsent() -> List<u8> {
  bytes = Unsent.bytes()
  Unsent.remove_first(bytes.size)
  bytes
}

// Unlike the screen's own `draw`, which always finishes a picture, this gives up at a signal and
// leaves the rest in the backlog.
pub fn send_picture(text: Str) {
  start = Clock.monotonic()
  Unsent.add(text.bytes)
  _ = flush()
  if Clock.monotonic() - start >= tunnel.tick_time { Unsent.count_late_picture() }
}

// Sends the screen's own writes to the backlog, since they would block every task.
pub data SetAside {}

pub SetAside is Stdout {
  forward flush, write_unbuffered

  fn write(self, bytes: [u8]) { Unsent.add(bytes) }
}
