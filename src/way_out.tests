// Every test of Q, Ctrl-C, Ctrl-Z or a signal belongs here. Use `with main` to look closely at
// the terminal, and `with scenarios` for a slow disk, or for a signal that really ends the program.
import sim
import tasks
import unix { InputMode, SignalKind }
import server/scenarios { HostProcess, becomes_true }
import /test/sample_tapes { with_catches }
import ./app { Mode }
import ./machine { last_words, on_a_machine, open_game, play, press, screen, tapes_in }
import ./main {
  Keyboard, expect_terminal_is_back, has_tape, kept_scores, lead_to, score_100, shown_afterward,
  wait,
}
import ./stall { Buffer, Room, Stalled }
import ./tape

// Notes on the screen where the program is stopped.
data NotingStops {}

NotingStops is Terminal {
  forward is_terminal, size, set_exit_sequence, redirect_output, restore_output

  fn set_input_mode(self, mode: InputMode) -> Terminal.set_input_mode {
    if mode is :stopped { Stdout.write("Stopped\r\n") }
    Terminal.set_input_mode(mode)
  }
}

// Runs seed 1 on this terminal beside `player`, who begins halfway to the first tick. Returns the
// exit code.
fn sit_at(terminal: Stalled, player: concurrent fn()) -> u8 {
  run_as_written()
  sim.set_max_delay(0ms)
  main.set_arguments(["--seed", "1", "--tapes", "tapes"])
  (exit_code, _) = tasks.all(
    () => with Stdin = Keyboard {}, Stdout = terminal, Terminal = NotingStops {} { main.main() },
    () => {
      wait(25ms)
      player()
    },
  )

  exit_code
}

table Exit     | code: Int {
  q            | 0
  ctrl_c       | 130
  end_of_input | 130
  sigterm      | 143
  sigint       | 130
  sighup       | 129
  sigquit      | 131
}

fn leave_by(exit: Exit, game: HostProcess) {
  match exit {
    :q => game.type_text("q")
    :ctrl_c => game.type_text("\x03")
    :end_of_input => game.close_input()
    :sigterm => game.signal(:term)
    :sigint => game.signal(:int)
    :sighup => game.signal(:hup)
    :sigquit => game.signal(:quit)
  }
}

// The next read of the folder takes this long to answer, and each save after it takes `save`.
fn slow_down_disk(read: Duration, save: Duration, meanwhile: fn()) {
  scenarios.set_disk_fault(:stalled("tapes"))
  meanwhile()
  scenarios.wait(read)

  // A save syncs the folder above, its file and then its own folder.
  scenarios.set_disk_fault(:slow(save / 3))
}

// Lets the run end on a full disk.
fn fail_to_save(game: HostProcess) {
  scenarios.set_disk_fault(:full)
  machine.stand_until_over(game)
  expect press(game, "t").contains("can't be saved")
}

// ---- Giving the terminal back

test "q quits, and the terminal is put back" with main {
  // If the q were lost, the program would rightly keep running.
  run_as_written()
  Stdin.after(1s, "\r")
  Stdin.after(2s, "q")
  expect main.main() == 0 and Terminal.mode is :normal
  expect Stdout.out.contains("Score")
}

test "Ctrl-C isn't a success, and the terminal is put back" with main {
  run_as_written()
  Stdin.after(1s, "\x03")
  expect main.main() == 130 and Terminal.mode is :normal
}

test "the terminal is put back after SIGTERM" with main {
  run_as_written()  // If the signal were lost, the program would rightly keep running.
  Signals.after(1s, :term)
  _ = main.main()
  expect Terminal.mode is :normal and Signals.exit_signal == :term
}

test "Q and Ctrl-C give the terminal back from every screen" with main {
  run_as_written()
  Env.arguments = ["--seed", "16"]  // Standing still loses this run within 80 seconds.
  (time, word) = lead_to(each(Mode.all))
  (key, exit_code) = each(("q", 0), ("Q", 0), ("\x03", 130))
  Stdin.after(time, key)
  expect main.main() == exit_code and Stdout.out.contains(word)
  expect_terminal_is_back()
}

test "so does every signal that asks the program to stop" with main {
  run_as_written()
  (time, word) = lead_to(each(Mode.title, Mode.playing, Mode.paused))
  signal: SignalKind = each(:term, :int, :hup, :quit)
  Signals.after(time, signal)
  _ = main.main()
  expect Signals.exit_signal == signal and Stdout.out.contains(word)
  expect_terminal_is_back()
}

test "so does the end of the keyboard's input" with main {
  run_as_written()
  _ = lead_to(:playing)
  Stdin.stays_open = false
  expect main.main() == 130
  expect_terminal_is_back()
}

test "Ctrl-Z gives the screen back before the game stops, and the game then takes it again"
    with main {
  run_as_written()
  Stdin.after(100ms, "\rp")
  Stdin.after(1s, "\x1a")
  Signals.after(1200ms, :cont)
  Stdin.after(2s, "q")
  (exit_code, _) = tasks.all(
    () => with Terminal = NotingStops {} { main.main() },
    () => {
      wait(1500ms)
      expect main.screen().contains("Paused")
    },
  )

  expect exit_code == 0 and shown_afterward().text().trim_end() == "$ feedback\nStopped\n$"
}

// ---- Saving the run

test "a run is kept however it's left, playing or paused" with scenarios {
  on_a_machine(() => {
    game = open_game()
    play(game, with_catches(1))
    if each(false, true) { expect press(game, "p").contains("Paused") }
    exit = each(Exit.all)
    leave_by(exit, game)
    expect last_words(game, exit.code) == "" and tapes_in("tapes") == [with_catches(1)]
  })
}

test "a signal during the save at the end of a run neither loses it nor keeps it twice"
    with scenarios {
  on_a_machine(() => {
    (lost, _) = tape.played(1, 6000, run => {
      if run.catches == 0 { run.group.route.headings[run.now] } else { :still }
    })

    game = open_game()
    scenarios.set_disk_fault(:slow(500ms))
    play(game, lost)
    expect not screen(game).contains("Game over")
    game.signal(:hup)
    expect last_words(game, 129) == "" and tapes_in("tapes") == [lost]
  })
}

// ---- A stalled terminal

test "Q saves at once on a stalled terminal, and puts it back however late it returns" with main {
  now = Clock.now()
  exit_code = sit_at(Stalled { from: now + 3s, until: now + 34s }, () => {
    score_100()
    main.press("p")
    wait(2s)
    main.press("q")
    wait(1s)
    expect kept_scores() == [100] and main.screen().contains("Paused")
  })

  expect exit_code == 0 and Clock.now() - now >= 34s and kept_scores() == [100]
  expect_terminal_is_back()
}

test "Ctrl-Z on a stalled terminal stops the game once it returns, and the run goes on" with main {
  now = Clock.now()
  Signals.after(6600ms, :cont)  // as `fg` does
  exit_code = sit_at(Stalled { from: now + 2025ms, until: now + 6025ms }, () => {
    score_100()
    wait(2s)
    main.press("\x1a")
    wait(2s - 1ms)
    expect main.screen().contains("Score 100") and Terminal.mode is :full_screen

    wait(500ms)
    shown = shown_afterward()
    expect shown.text().trim_end() == "$ feedback\nStopped\n$" and shown.cursor == (1, 2)

    wait(200ms)
    expect main.screen().contains("♥♥♥♥♥   Score 100 ")
    main.press("q")
  })

  expect exit_code == 0 and kept_scores() == [100]
}

type StallInMs = Int where 200 <= it <= 10_000

test "a signal saves at once whatever a stalled terminal was sent, and it's put back later" (
  comes_back_after: StallInMs,
  room: u8,
  is_paused: Bool,
  is_resumed: Bool,
) with main {
  set_time_limit(120s)
  run_as_written()
  sim.set_max_delay(0ms)
  Env.arguments = ["--seed", "1", "--tapes", "tapes"]
  Stdin.after(10ms, "\ra")
  if is_paused { Stdin.after(1800ms, "p") }
  if is_resumed { Signals.after(2050ms, :cont) }
  Stdin.after(2100ms, sim.one_of(["x", "p", "q", "\x03", "\x1a"]))
  signal: SignalKind = sim.one_of([SignalKind.term, :int, :hup, :quit])
  Signals.after(2200ms, signal)

  now = Clock.now()
  terminal = Stalled {
    from: now + 2s,
    until: now + 2200ms + Duration.from_ms(comes_back_after),
    intake: :start_of_each_write(room),
  }

  (_, was_saved_at_once) = with Stdout = terminal {
    tasks.all(main.main, () => tasks.sleep(2300ms) is :woke and has_tape())
  }

  expect was_saved_at_once and Signals.exit_signal == signal and Log.lines.is_empty()
  expect_terminal_is_back()
}

test "wherever a stalled terminal's buffer fills, a signal saves at once and ends the game" (
  room: u8,
  is_suspended: Bool,
  comes_back: Bool,
) with main {
  set_time_limit(120s)
  run_as_written()
  sim.set_max_delay(0ms)
  Env.arguments = ["--seed", "1", "--tapes", "tapes"]
  Stdin.after(10ms, "\ra")
  Stdin.after(1800ms, "p")
  if is_suspended { Stdin.after(2100ms, "\x1a") }
  signal: SignalKind = sim.one_of([SignalKind.int, :term, :hup, :quit])
  Signals.after(2200ms, signal)

  now = Clock.now()
  terminal = Stalled {
    from: now + 2s,
    until: now + 2200ms + if comes_back { 10s } else { 1h },
    intake: :until_buffer_is_full,
  }

  (_, was_saved_at_once) = with Room = Buffer { room }, Stdout = terminal {
    tasks.all(main.main, () => tasks.sleep(2300ms) is :woke and has_tape())
  }

  expect was_saved_at_once and Signals.exit_signal == signal and Log.lines.is_empty()
  expect Clock.now() - now <= 2200ms + 11s and Terminal.mode is :normal
  if comes_back { expect_terminal_is_back() }
}

test "after a slow save, a stalled terminal still has ten seconds to come back" with scenarios {
  run_as_written()
  sim.set_max_delay(0ms)
  signaled_at = Clock.now() + 10s
  terminal = Stalled { from: signaled_at - 1s, until: signaled_at + 18s }
  scenarios.run(() => with Stdout = terminal { main.main() }, autostart: false, () => {
    game = open_game()
    play(game, with_catches(1))
    expect press(game, "p").contains("Paused")
    scenarios.wait(signaled_at - Clock.now())
    exit = each(Exit.sigterm, Exit.sigint)
    slow_down_disk(2.5s, 4.5s, () => {
      leave_by(exit, game)
      scenarios.wait(2s)
      if exit is :sigint { leave_by(exit, game) }
    })

    expect game.wait_for_exit(13s) is none
    expect last_words(game, exit.code) == "" and tapes_in("tapes") == [with_catches(1)]
  })
}

// ---- A slow disk

test "on a slow disk, a signal saves the run as Q does" with scenarios {
  on_a_machine(() => {
    game = open_game()
    play(game, with_catches(1))
    expect press(game, "p").contains("Paused")
    (read, save) = each((3s, 3s), (4.5s, 4.5s), (6s, 3ms))
    exit = each(Exit.q, Exit.sigterm, Exit.sighup)
    slow_down_disk(read, save, () => leave_by(exit, game))
    words = last_words(game, exit.code)
    expect words == if read > 5s { "feedback: Tapes can't be read: it's busy (tapes)" } else { "" }
    expect tapes_in("tapes") == [with_catches(1)]
  })
}

type ReadInMs = Int where 2 <= it <= 8000
type SaveInMs = Int where 3 <= it <= 4900
type Stage = paused | waiting_to_save | retrying

test "whatever the way out, and however often it's tried, each read and save has five seconds" (
  exit: Exit,
  again: Exit?,
  read: ReadInMs,
  save: SaveInMs,
  stage: Stage,
) with scenarios {
  set_time_limit(120s)
  on_a_machine(() => {
    game = open_game()
    play(game, with_catches(1))
    if stage is :paused { game.type_text("p") } else { fail_to_save(game) }

    // What's left of a stall after the read has given up counts toward the save's time.
    syncing = max(save - max(read - 5000, 0), 3)
    slow_down_disk(Duration.from_ms(read), Duration.from_ms(syncing), () => {
      if stage is :retrying { _ = press(game, "\x1bt") }
      leave_by(exit, game)
    })

    if again is some(second) and game.exit_code() is none { leave_by(second, game) }
    expect game.wait_for_exit(10s) is not none and not screen(game).contains("can't be saved")
    expect tapes_in("tapes").map(kept => kept.score) == [100]
  })
}

test "a disk that doesn't answer holds up neither a run nor a signal for long" with scenarios {
  on_a_machine(() => {
    game = open_game()
    scenarios.set_disk_fault(:stalled("tapes"))
    play(game, with_catches(0))
    expect becomes_true(6s, () => screen(game).contains("Score 0"))
    game.signal(:term)
    expect last_words(game, 143).starts_with("feedback: Tapes can't be ")
  })
}

test "every signal ends the game within three minutes, however long a hung disk would hold it"
    with scenarios {
  on_a_machine(() => {
    game = open_game()
    scenarios.set_disk_fault(:stalled("tapes"))

    // Each time that the list opens takes five seconds.
    game.type_text("t\x1b".repeat(50))
    scenarios.wait(1s)
    exit = each(Exit.sigterm, Exit.sigint, Exit.sighup, Exit.sigquit)
    leave_by(exit, game)
    expect game.wait_for_exit(3m - 1s) is none and game.wait_for_exit(2s) == exit.code
  })
}
