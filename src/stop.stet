// The signals that ask the program to stop.
//
// The runtime ends a program at a second SIGINT, even in the middle of a save, so SIGINT is kept
// from it. This module does for SIGINT what the runtime does for the others.
import sockets { SignalQueue, Signals }
import tasks
import unix { SignalKind }

// A signal ends the program this long after it came, whatever is stuck. That's time for the slowest
// way out: three rounds of a read and ten saves, at 5s each, and then the terminal.
pub const time_limit = 3m

const kinds: List<SignalKind> = [:term, :int, :hup, :quit]

// `signal` is the first that came, and `news` is woken when it does.
pub shared port Stop = Request { note, signal, news }

pub type Request { first: SignalKind? = none, waiters: tasks.Notify }

pub fn Request.new() -> Request { Request { waiters: tasks.Notify.new() } }

fn Request.note(edit self, kind: SignalKind) { @first = @first else kind }

fn Request.signal(self) -> SignalKind? { @first }

fn Request.news(self) -> tasks.Notify { @waiters }

fn note(signal: SignalKind?) {
  Stop.note(signal else return)
  Stop.news().wake_all()
}

// Leaves out any that were being ignored when the program started, as under nohup. A queue would
// catch those too, and only `Signals.catch` tells which they are, so this catches just to ask.
fn heeded_kinds() -> List<SignalKind> {
  :held(level, caught) = Signals.catch(kinds, mutes: false, time_limit.ms()) else return []
  _ = Signals.release(level, failed: false)
  caught
}

// Like `sockets.until_signal`, but a second SIGINT doesn't end the program.
pub fn until_signal(work: fn(SignalQueue)) {
  sockets.ignore_signals([:int], () => sockets.receive_signals(heeded_kinds(), signals => {
    // One may have come while the screen was being taken.
    if Stop.signal() is not none { return }
    tasks.cancel_when(
      () => tasks.cancel_on_wake(Stop.news(), () => work(signals)),
      () => {
        // The screen's own cancel may end the first wait before it sees the signal.
        note(signals.next() else tasks.uncanceled(1s, () => signals.next(wait: 0s)))
      },
    )
  }))
}

// Whoever waits for another signal through this, such as SIGCONT, also learns of one to stop that
// came before it.
pub data InOrder { stop_signals: read SignalQueue }

pub InOrder is Signals {
  forward catch, open_queue, release, exit_with_signal

  fn received(self, level: Int, ms: Int) -> Signals.received {
    outcome = Signals.received(level, ms)
    note(@stop_signals.next(wait: 0s))
    outcome
  }
}

// Lets the runtime see SIGINT during one call. That has to return at once if the signal comes,
// since a second would end the program.
pub fn showing_sigint<R>(call: fn() -> R) -> R {
  :held(level, _) = Signals.catch([:int], mutes: false, time_limit.ms()) else return call()
  result = call()
  note(Signals.release(level, failed: false))
  result
}

pub fn ignoring_signals(work: fn()) { sockets.ignore_signals(kinds, work) }

// Ends the program by a signal, if the work outlasts that signal's time limit. The runtime does the
// same, but only for the signals that it sees.
pub fn within_time_limit<R, E>(work: fn() -> R fails E) -> R fails E {
  tasks.cancel_when(work, () => {
    _ = Stop.news().wait_until(() => Stop.signal() is not none)
    if tasks.sleep(time_limit) is :woke and Stop.signal() is some(kind) {
      Signals.exit_with_signal(kind)
      tasks.quit(kind.exit_code())
    }
  })
}
