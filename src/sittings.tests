// These tests start the real program, once or several times, on a simulated machine.
import file_details
import io
import sim
import extra/tui
import server/scenarios { HostProcess, becomes_true, main_host, start_command }
import ./library { Library }
import ./main
import ./stall { Stalled }
import ./tape { Tape }
import ./tape_file
import ./view

// The machine's calls take no time, so that keys can be typed between two given ticks.
fn on_a_machine(scene: fn()) {
  run_as_written()
  sim.set_max_delay(0ms)
  scenarios.run(main.main, autostart: false, settings: ["HOME=/home/me"], scene)
}

fn screen(game: HostProcess) -> Text {
  var pane = tui.Pane.new(80, 24, 0)
  _ = pane.push(game.terminal_output().bytes)
  pane.frame(0).text()
}

// Returns halfway to the first tick.
fn open_game(arguments: Str = "--tapes tapes --seed 1") -> HostProcess {
  game = start_command(arguments, has_terminal: true)
  scenarios.wait(25ms)
  expect screen(game).contains("enter play")
  game
}

fn press(game: HostProcess, keys: Str) -> Text {
  game.type_text(keys)
  scenarios.wait(10ms)
  screen(game)
}

// Starts a run, and types this tape's steps. The terminal is tiny meanwhile, to make that quick.
fn play(game: HostProcess, steps: Tape) {
  game.resize(1, 1)
  game.type_text("\r")
  for move in steps.moves {
    game.type_text(view.key_for(move.heading))
    if move.wants_swap { game.type_text("n") }
    scenarios.wait(50ms)
  }

  game.resize(80, 24)
  scenarios.wait(1ms)
}

// Waits for the game to give the terminal back, and returns what it left there.
fn last_words(game: HostProcess, exit_code: Int = 0) -> Text {
  expect game.wait_for_exit(10s) == exit_code
  screen(game).trim()
}

fn quit(game: HostProcess) -> Text {
  game.type_text("q")
  last_words(game)
}

fn kept_in(folder: Path) -> Library {
  var library = Library.new(folder)
  main_host().run_function(() => library.refresh())
  library
}

fn tapes_in(folder: Path) -> List<Tape> {
  kept_in(folder).shelf.entries.map(entry => entry.tape.value)
}

fn keep_in(folder: Path, tapes: [Tape]) {
  var library = Library.new(folder)
  for tape in tapes { _ = main_host().run_function(() => library.keep(tape)) }
}

test "three sittings' runs are ranked, and listed at the fourth" with scenarios {
  set_time_limit(120s)
  on_a_machine(() => {
    for (seed, score, rank) in [
      (0, " Score 25,800, your best yet ", " Seed 0, rank 1 "),
      (65, " Score 12,600 ", " Seed 65, rank 2 "),
      (2, " Score 27,000, your best yet ", " Seed 2, rank 1 "),
    ] {
      game = open_game("--seed {seed}")
      play(game, tape.ring_walk(seed))
      box = screen(game).lines()[1..].join("\n")
      expect box.contains(score) and box.contains(rank)
      expect quit(game) == ""
    }

    fourth = open_game("")
    expect view.list_rows(press(fourth, "t"))
      == ["▸ 1 27,000 18 78 2", "2 25,800 19 82 0", "3 12,600 16 60 65"]
    expect press(fourth, "\x1b\r").contains("Best 27,000")
    expect tapes_in("/home/me/.local/share/me-and-my-feedback")
      == [tape.ring_walk(2), tape.ring_walk(0), tape.ring_walk(65)]
  })
}

test "a run with swaps is kept as it was played, for a later sitting" with scenarios {
  on_a_machine(() => {
    (swapping, _) = tape.with_swaps()
    game = open_game()
    play(game, swapping)
    expect quit(game) == "" and tapes_in("tapes") == [swapping]
  })
}

table Exit     | code: Int {
  q            | 0
  ctrl_c       | 130
  end_of_input | 130
  sigterm      | 143
  sigint       | 130
  sighup       | 129
  sigquit      | 131
}

fn leave_by(exit: Exit, game: HostProcess) {
  match exit {
    :q => game.type_text("q")
    :ctrl_c => game.type_text("\x03")
    :end_of_input => game.close_input()
    :sigterm => game.signal(:term)
    :sigint => game.signal(:int)
    :sighup => game.signal(:hup)
    :sigquit => game.signal(:quit)
  }
}

test "a run is kept however it's left, playing or paused" with scenarios {
  on_a_machine(() => {
    game = open_game()
    play(game, tape.with_catches(1))
    if each(false, true) { expect press(game, "p").contains("Paused") }
    exit = each(Exit.all)
    leave_by(exit, game)
    expect last_words(game, exit.code) == "" and tapes_in("tapes") == [tape.with_catches(1)]
  })
}

test "a signal during the save at the end of a run neither loses it nor keeps it twice"
    with scenarios {
  on_a_machine(() => {
    (lost, _) = tape.played(1, 6000, run => {
      if run.catches == 0 { run.group.route.headings[run.now] } else { :still }
    })

    game = open_game()
    scenarios.set_disk_fault(:slow(500ms))
    play(game, lost)
    expect not screen(game).contains("Game over")
    game.signal(:hup)
    expect last_words(game, 129) == "" and tapes_in("tapes") == [lost]
  })
}

// The next read of the folder takes this long to answer, and each save after it takes `save`.
fn slow_down_disk(read: Duration, save: Duration, meanwhile: fn()) {
  scenarios.set_disk_fault(:stalled("tapes"))
  meanwhile()
  scenarios.wait(read)

  // A save syncs the folder above, its file and then its own folder.
  scenarios.set_disk_fault(:slow(save / 3))
}

test "on a slow disk, a signal saves the run as Q does" with scenarios {
  on_a_machine(() => {
    game = open_game()
    play(game, tape.with_catches(1))
    expect press(game, "p").contains("Paused")
    (read, save) = each((3s, 3s), (4.5s, 4.5s), (6s, 3ms))
    exit = each(Exit.q, Exit.sigterm, Exit.sighup)
    slow_down_disk(read, save, () => leave_by(exit, game))
    words = last_words(game, exit.code)
    expect words == if read > 5s { "feedback: Tapes can't be read: it's busy (tapes)" } else { "" }
    expect tapes_in("tapes") == [tape.with_catches(1)]
  })
}

test "after a slow save, a stalled terminal still has ten seconds to come back" with scenarios {
  run_as_written()
  sim.set_max_delay(0ms)
  signaled_at = Clock.now() + 10s
  terminal = Stalled { from: signaled_at - 1s, until: signaled_at + 18s }
  scenarios.run(() => with Stdout = terminal { main.main() }, autostart: false, () => {
    game = open_game()
    play(game, tape.with_catches(1))
    expect press(game, "p").contains("Paused")
    scenarios.wait(signaled_at - Clock.now())
    exit = each(Exit.sigterm, Exit.sigint)
    slow_down_disk(2.5s, 4.5s, () => {
      leave_by(exit, game)
      scenarios.wait(2s)
      if exit is :sigint { leave_by(exit, game) }
    })

    expect game.wait_for_exit(13s) is none
    expect last_words(game, exit.code) == "" and tapes_in("tapes") == [tape.with_catches(1)]
  })
}

type ReadInMs = Int where 2 <= it <= 8000
type SaveInMs = Int where 3 <= it <= 4900
type Stage = paused | waiting_to_save | retrying

test "whatever the way out, and however often it's tried, each read and save has five seconds" (
  exit: Exit,
  again: Exit?,
  read: ReadInMs,
  save: SaveInMs,
  stage: Stage,
) with scenarios {
  set_time_limit(120s)
  on_a_machine(() => {
    game = open_game()
    play(game, tape.with_catches(1))
    if stage is :paused { game.type_text("p") } else { fail_to_save(game) }

    // What's left of a stall after the read has given up counts toward the save's time.
    syncing = max(save - max(read - 5000, 0), 3)
    slow_down_disk(Duration.from_ms(read), Duration.from_ms(syncing), () => {
      if stage is :retrying { _ = press(game, "\x1bt") }
      leave_by(exit, game)
    })

    if again is some(second) and game.exit_code() is none { leave_by(second, game) }
    expect game.wait_for_exit(10s) is not none and not screen(game).contains("can't be saved")
    expect tapes_in("tapes").map(kept => kept.score) == [100]
  })
}

fn stand_until_over(game: HostProcess) {
  game.resize(1, 1)
  game.type_text(" ")
  scenarios.wait(3m)
  game.resize(80, 24)
  scenarios.wait(1ms)
  expect screen(game).contains("Game over")
}

// Lets the run end on a full disk.
fn fail_to_save(game: HostProcess) {
  scenarios.set_disk_fault(:full)
  stand_until_over(game)
  expect press(game, "t").contains("can't be saved")
}

test "two games on one folder each keep their run, up to where it was left" with scenarios {
  on_a_machine(() => {
    (first, second) = (open_game(), open_game())
    scenarios.wait(25ms)
    play(first, tape.with_catches(1))
    first.type_text("p")
    scenarios.wait(25ms)
    play(second, tape.with_catches(2))
    first.type_text("q")
    second.signal(:hup)
    expect last_words(first) == "" and last_words(second, 129) == ""
    expect view.list_rows(press(open_game(), "t")).map(row => row.contains(" 300 "))
      == [true, false]
    expect tapes_in("tapes") == [tape.with_catches(2), tape.with_catches(1)]
  })
}

test "another game's tape counts in the next list, and in the next run's Best" with scenarios {
  on_a_machine(() => {
    game = open_game()
    keep_in("tapes", [tape.with_catches(2)])
    (keys, words) = each(("t", " 300 "), ("\r", "Best 300"))
    expect press(game, keys).contains(words)
  })
}

fn move(from: Path, to: Path) { main_host().run_function(() => io.rename(from, to)) }

fn best_file_in(folder: Path) -> Text { tape_file.name_for(kept_in(folder).shelf.entries[0]) }

test "tapes that were moved away don't keep a run out, and aren't written back" with scenarios {
  on_a_machine(() => {
    ten = List.filled(10, tape.with_catches(2))
    keep_in("tapes", ten)
    game = open_game()
    move("tapes", "moved")
    expect press(game, "t").contains("No tapes yet")
    game.type_text("\x1b")
    scenarios.wait(125ms)
    play(game, tape.with_catches(1))
    expect screen(game).contains("Best 100 ")
    expect quit(game) == "" and tapes_in("tapes") == [tape.with_catches(1)]
    expect tapes_in("moved") == ten
  })
}

test "one tape that's removed makes room for one run" with scenarios {
  on_a_machine(() => {
    nine = List.filled(9, tape.with_catches(2))
    keep_in("tapes", nine + [tape.with_catches(3)])
    game = open_game()
    move("tapes/{best_file_in("tapes")}", "best")
    expect view.list_rows(press(game, "t")).size == 9
    game.type_text("\x1b")
    scenarios.wait(125ms)
    play(game, tape.with_catches(1))
    expect quit(game) == "" and tapes_in("tapes") == nine + [tape.with_catches(1)]
  })
}

test "the list and Best follow a tape out of the folder and back" with scenarios {
  set_time_limit(120s)
  on_a_machine(() => {
    keep_in("tapes", [tape.ring_walk(2), tape.ring_walk(0), tape.ring_walk(65)])
    best = best_file_in("tapes")
    game = open_game()
    move("tapes/{best}", "best")
    expect view.list_rows(press(game, "t")) == ["▸ 1 25,800 19 82 0", "2 12,600 16 60 65"]
    expect press(game, "\x1b\r").contains("Best 25,800")

    move("best", "tapes/{best}")
    stand_until_over(game)
    expect screen(game).contains("Best 27,000")
    rows = view.list_rows(press(game, "t"))
    expect rows == ["▸ 1 27,000 18 78 2", "2 25,800 19 82 0", "3 12,600 16 60 65"]

    main_host().edit_disk(disk => disk.denied.push("tapes"))
    list = press(game, "\x1bt")
    expect view.list_rows(list) == rows and list.contains("Tapes can't be read: access is denied")
  })
}

test "Best is the latest run's until another starts, though its tape is gone" with scenarios {
  on_a_machine(() => {
    game = open_game()
    play(game, tape.with_catches(1))
    stand_until_over(game)
    move("tapes", "moved")
    expect press(game, "t").contains("No tapes yet")
    expect press(game, "\x1bx").contains("Best 100 ") and press(game, "\r").contains("Best 0 ")
    expect quit(game) == "" and tapes_in("tapes").is_empty()
  })
}

test "a tape stays open when its file is removed, and its list keeps a chosen row" with scenarios {
  on_a_machine(() => {
    keep_in("tapes", [tape.with_catches(2), tape.with_catches(1)])
    best = best_file_in("tapes")
    game = open_game()
    expect press(game, "ts\r\r").contains("Practice")
    move("tapes", "moved")
    main_host().run_function(() => io.make_folders("tapes"))
    move("moved/{best}", "tapes/{best}")
    stand_until_over(game)
    rows = view.list_rows(press(game, "t"))
    expect rows.size == 1 and rows[0].starts_with("▸ 1 300 ")
    expect press(game, "\x1br").contains("Tape 0:00 / 0:03")
    expect view.list_rows(press(game, "\x1bx")) == rows
  })
}

test "if the folder is an ordinary file, the game plays on and leaves it alone" with scenarios {
  on_a_machine(() => {
    scenarios.write_file("tapes", "my shopping list")
    game = open_game()
    play(game, tape.with_catches(1))
    game.type_text(" ")
    while not screen(game).contains("Game over") { scenarios.wait(20s) }
    list = press(game, "t")
    expect list.contains(" 100 ") and list.contains("Tapes can't be saved: ")
    words = quit(game)
    expect words.starts_with("feedback: Tapes can't be saved: ") and words.lines().size == 1
    expect scenarios.read_file("tapes") == "my shopping list"
  })
}

test "tapes that were cut in half are reported, and kept byte for byte" with scenarios {
  on_a_machine(() => {
    keep_in("tapes", [tape.ring_walk(0), tape.ring_walk(65), tape.ring_walk(2)])
    files = main_host().edit_disk(disk => copy disk.files)
    halves = files.filter_map((path, whole) => {
      if path.contains("tapes/") { ("{path}", copy whole[..whole.size / 2]) } else { none }
    })

    for (path, half) in halves { scenarios.write_file(path, half) }

    game = open_game()
    list = press(game, "t")
    expect list.contains("No tapes yet") and list.contains("Tapes can't be read: ")
    game.type_text("\x1b")
    scenarios.wait(125ms)
    play(game, tape.with_catches(1))
    expect quit(game).starts_with("feedback: Tapes can't be read: ")
    expect halves.size == 3
      and halves.all(((path, half)) => scenarios.read_file_bytes(path) == half)
    expect tapes_in("tapes").map(kept => kept.score) == [100]
  })
}

test "a link to a tape outside the folder is refused with one line, and left alone" with scenarios {
  on_a_machine(() => {
    keep_in("tapes", [tape.with_catches(1)])
    keep_in("other", [tape.with_catches(2)])
    move("other/{best_file_in("other")}", "other/good.tape")
    main_host().run_function(() => {
      file_details.make_symlink("../other/good.tape", "tapes/kept.tape")
    })

    game = open_game()
    problem = "Tapes can't be read: access is denied (tapes/kept.tape)"
    list = press(game, "t")
    expect view.list_rows(list) == ["▸ 1 100 1 3 1"] and list.contains(problem)
    expect quit(game) == "feedback: {problem}"
    target = main_host().run_function(() => file_details.link_target("tapes/kept.tape"))
    expect target == "../other/good.tape".bytes and tapes_in("other") == [tape.with_catches(2)]
  })
}

test "a disk that doesn't answer holds up neither a run nor a signal for long" with scenarios {
  on_a_machine(() => {
    game = open_game()
    scenarios.set_disk_fault(:stalled("tapes"))
    play(game, tape.with_catches(0))
    expect becomes_true(6s, () => screen(game).contains("Score 0"))
    game.signal(:term)
    expect last_words(game, 143).starts_with("feedback: Tapes can't be ")
  })
}

test "every signal ends the game within three minutes, however long a hung disk would hold it"
    with scenarios {
  on_a_machine(() => {
    game = open_game()
    scenarios.set_disk_fault(:stalled("tapes"))

    // Each time that the list opens takes five seconds.
    game.type_text("t\x1b".repeat(50))
    scenarios.wait(1s)
    exit = each(Exit.sigterm, Exit.sigint, Exit.sighup, Exit.sigquit)
    leave_by(exit, game)
    expect game.wait_for_exit(3m - 1s) is none and game.wait_for_exit(2s) == exit.code
  })
}

test "whatever fails as two games save at once, none of the ten best is lost" with scenarios {
  set_time_limit(120s)
  on_a_machine(() => {
    keep_in("tapes", List.filled(10, tape.with_catches(1)))
    before = kept_in("tapes").shelf.entries
    games = [2, 3].map(groups => {
      game = open_game()
      play(game, tape.with_catches(groups))
      expect press(game, "p").contains("Paused")
      (game, tape.with_catches(groups))
    })

    sim.set_max_delay(100ms)
    simulate(() => {
      for (game, _) in games { game.type_text("q") }
      for (game, _) in games { expect game.wait_for_exit(1m) is not none }
    })

    // A run may be missing only if its game was killed, or said that it couldn't be saved.
    after = kept_in("tapes")
    added = after.shelf.entries.filter(entry => entry.tape.score > 100)
    for (game, run) in games {
      is_saved = game.exit_code() == 0 and not screen(game).contains("can't be saved")
      count = added.count(entry => entry.tape.value == run)
      expect count == 1 or (count == 0 and not is_saved)
    }

    expect after.shelf.entries == added + before[..10 - added.size] and after.trouble() is none
  })
}
