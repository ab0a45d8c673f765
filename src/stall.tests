// The stand-in for a terminal that stops taking output without closing.
import tasks

// What a terminal still takes while it's stalled.
pub type Intake =
  | nothing
  | start_of_each_write(bytes: Size)  // but never the whole of one
  | until_buffer_is_full              // The test provides `Room`.

// A write that would block fails the test, since a real one would hold up every task, and with them
// the save and SIGINT's time limit.
pub data Stalled { from: Moment, until: Moment, intake: Intake = :nothing }

// How much more the buffer can hold. It's a port of its own, since a provider that waits can't
// change.
pub shared port Room = Buffer { fill }

pub data Buffer { room: Size }

fn Buffer.fill(edit self, bytes: Size) -> Size {
  taken = min(@room, bytes)
  @room -= taken
  taken
}

fn Stalled.is_stalled(self) -> Bool { @from <= Clock.now() < @until }

// Returns how much of a write is taken at once, if the rest has to wait for the stall to end.
fn Stalled.stalls_after(self, size: Size) -> Size? {
  if not @is_stalled() { return none }
  match @intake {
    :nothing => 0
    :start_of_each_write(bytes) => min(bytes, max(size - 1, 0))
    :until_buffer_is_full => {
      taken = Room.fill(size)
      if taken < size { taken } else { none }
    }
  }
}

fn Stalled.wait_out(self) -> Bool { tasks.sleep(@until - Clock.now()) is :woke }

pub Stalled is Stdout {
  forward flush

  fn write(self, data: [u8]) {
    expect @stalls_after(data.size) is none
    Stdout.write(data)
  }

  fn write_unbuffered(self, data: [u8], more_ms: Int) -> Stdout.write_unbuffered {
    if data.is_empty() { return :done }
    taken = @stalls_after(data.size) else return Stdout.write_unbuffered(data, more_ms)
    Stdout.write(data[..taken])
    if not @wait_out() {
      if taken == 0 { return :canceled }
      if not tasks.uncanceled(Duration.from_ms(more_ms), () => @wait_out()) { return :torn(taken) }
    }

    Stdout.write(data[taken..])
    :done
  }
}
