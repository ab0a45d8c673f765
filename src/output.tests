// The game waits for a terminal that's slow to take its pictures.
import sim
import tasks
import extra/term_ui as ui
import ./app { App }
import ./floor { Heading }
import ./main { Keyboard, press, score_100, screen, wait }
import ./stall { Stalled }
import ./tape { Tape }
import ./way_out { play_and_leave }

with main

// Runs the game while `player` presses keys and looks at it, and then presses Q.
fn beside_player(game: fn() -> ui.Ending, player: concurrent fn()) {
  run_as_written()
  sim.set_max_delay(0ms)
  _ = tasks.all(game, () => {
    // From here, a wait of whole ticks ends between two of them.
    wait(25ms)
    player()
    press("q")
  })
}

fn sit_at(edit app: App, terminal: Stalled, player: concurrent fn()) {
  beside_player(
    () => with Stdin = Keyboard {}, Stdout = terminal { play_and_leave(edit app) },
    player,
  )
}

fn stalling(after: Duration, lasting: Duration) -> Stalled {
  from = Clock.now() + after
  Stalled { from, until: from + lasting }
}

// That run, if nothing more is pressed.
fn tape_of_100() -> Tape {
  tape.played(1, 1000, run => if run.now < 11 { :left } else { :still }).0
}

fn watching(take tape: Tape) -> App {
  var app = App.new(1)
  app.review.watch(Frozen.of(tape))
  app
}

// ---- A terminal that stalls

test "a run waits for a stalled terminal, and then goes on at its usual pace" {
  var app = App.new(1)
  sit_at(edit app, stalling(after: 2025ms, lasting: 60s), () => {
    score_100()
    wait(60s + 25ms)
    expect screen().contains("♥♥♥♥♥") and not screen().contains("Paused")

    // The picture that had to wait was tick 41's.
    wait(50ms * (749 - 41))
    expect not screen().contains("Game over")
    wait(50ms)
    expect screen().contains("Game over")
  })

  expect app.tape == tape_of_100() and app.tape.seconds() == 37
  expect app.tape.burns.map(burn => Int(burn.tick)) == [169, 390, 464, 609, 750]
}

test "on a stalled terminal P pauses, and a key that steers holds for the next tick" {
  key = each("p", "\x1b[A")
  var app = App.new(1)
  sit_at(edit app, stalling(after: 2025ms, lasting: 10s), () => {
    score_100()
    wait(5s)
    press(key)
    wait(5s + 75ms)
    expect screen().contains("♥♥♥♥♥") and screen().contains("Paused") == (key == "p")
  })

  headings = app.tape.moves[40..].map(move => move.heading)
  expect headings == if key == "p" { [Heading.still] } else { [Heading.still, :up] }
}

test "a tape waits for a stalled terminal" {
  var app = watching(tape_of_100())
  sit_at(edit app, stalling(after: 2025ms, lasting: 20s), () => {
    wait(22s + 25ms)
    expect screen().contains("Tape 0:02 / 0:37") and not screen().contains("Paused")
    wait(1s)
    expect screen().contains("Tape 0:03 / 0:37")
  })
}

test "a run-up waits for a stalled terminal" {
  var app = watching(tape_of_100())
  sit_at(edit app, stalling(after: 5030ms, lasting: 20s), () => {
    wait(5s)
    press("\r")
    wait(20s + 25ms)
    expect screen().contains("Your turn in 3")
    wait(50ms * 58)
    expect screen().contains("Your turn in 1")
    wait(50ms)
    expect not screen().contains("Your turn")
  })

  expect app.review.top() is some(:practicing(practice))
    and practice.run.now == 100
    and practice.run.lives == 5
}

test "practice waits for a stalled terminal" {
  var app = watching(tape_of_100())
  sit_at(edit app, stalling(after: 8025ms, lasting: 20s), () => {
    wait(5s)
    press("\r")
    wait(23s + 25ms)
  })

  // The two ticks before this one look as tick 100 does, so they needed no sending.
  expect app.review.top() is some(:practicing(practice))
    and practice.run.now == 103
    and practice.run.lives == 5
}

// ---- A terminal that's slow

// A terminal that slows down at some time. It takes each second's bytes at once, since a real one
// empties its buffer in large pieces.
data Trickling { from: Moment, bytes_per_second: Int }

Trickling is Stdout {
  forward flush, write

  fn write_unbuffered(self, data: [u8], more_ms: Int) -> Stdout.write_unbuffered {
    if @from <= Clock.now() {
      wait(1s * ((Stdout.out.size % @bytes_per_second + data.size) / @bytes_per_second))
    }

    Stdout.write_unbuffered(data, more_ms)
  }
}

// All that the terminal is sent before the first burn, if it's this slow from tick 40.
fn sent_at(bytes_per_second: Int) -> List<u8> {
  var app = App.new(1)
  terminal = Trickling { from: Clock.now() + 2025ms, bytes_per_second }
  beside_player(
    () => with Stdin = Keyboard {}, Stdout = terminal { play_and_leave(edit app) },
    () => {
      score_100()
      while not Stdout.out.contains("♥♥♥♥·") { wait(1s) }
    },
  )

  sent = replace(edit Stdout.out, [])
  copy sent.cut_bytes("♥♥♥♥·").0
}

test "a slow terminal is given the same pictures as a quick one" {
  (slow, quick) = (sent_at(each(4000, 20_000)), sent_at(Int.max_value()))
  expect slow.size == quick.size and slow == quick
}

type LagInMs = Int where 0 <= it <= 2000

const end_of_picture = "\x1b[?2026l"

// A terminal that takes each of these times over a picture. Q is pressed as the last one begins.
type Uneven { lags: List<LagInMs> }

Uneven is Stdout {
  forward flush, write

  fn write_unbuffered(self, data: [u8], more_ms: Int) -> Stdout.write_unbuffered {
    taken = Stdout.out.utf8_lossy().count(end_of_picture)
    if taken == @lags.size - 1 { press("q") }
    if @lags.get(taken) is some(lag) { wait(Duration.from_ms(lag)) }
    Stdout.write_unbuffered(data, more_ms)
  }
}

type Moving = run | tape | run_up | practice

// Returns what the terminal was sent, the tick that was reached, and how long that took.
fn play_on(terminal: Uneven, moving: Moving) -> (List<u8>, Int, Duration) {
  var app = if moving is :run { App.new(1) } else { watching(tape_of_100()) }
  if moving is :run { app.start_run() }

  // A new run's picture seldom changes. Five seconds in, a spark is falling.
  if edit app.review.top() is some(:watching(playback)) { playback.jump_ahead() }
  if moving is :run_up | :practice { app.review.take_over() }
  if moving is :practice {
    for _ in 0..60 { app.review.tick() }
  }

  start = Clock.monotonic()
  _ = with Stdout = terminal { play_and_leave(edit app) }
  tick = match app.review.top() {
    some(:watching(playback)) => playback.run.now
    some(:practicing(practice)) => practice.run.now - practice.run_up
    else => app.run.now
  }

  (replace(edit Stdout.out, []), tick, Clock.monotonic() - start)
}

test "however the terminal lags, the game only waits for it, and skips and hurries nothing" (
  moving: Moving,
  lags: [LagInMs; 8],
  last_lag: LagInMs,
) {
  set_time_limit(120s)
  run_as_written()
  sim.set_max_delay(0ms)
  (pictures, tick, time) = play_on(Uneven { lags: List.filled(9, 0) }, moving)
  (late_pictures, late_tick, late_time) = play_on(Uneven { lags: lags + [last_lag] }, moving)
  expect late_tick == tick and late_pictures == pictures

  // A picture that's taken within its tick costs no time. No other's delay is ever made up, and the
  // screen takes a millisecond more to notice that it's over.
  delay = (late_time - time).ms() - last_lag
  expect lags.sum(lag => max(lag - 50, 0))
    <= delay
    <= lags.sum(lag => if lag < 50 { 0 } else { lag + 1 })
}

// ---- A terminal that has failed

data Broken {}

Broken is Stdout {
  forward flush, write

  fn write_unbuffered(self, _data: [u8], _more_ms: Int) -> Stdout.write_unbuffered {
    :failed(:other)
  }
}

test "a picture that couldn't be written to the terminal doesn't count as taken" {
  run_as_written()
  var app = App.new(1)
  app.start_run()
  Stdin.after(1s, "q")
  ending = with Stdout = Broken {} { play_and_leave(edit app) }
  expect ending is :quit and app.run.now == 0
}
