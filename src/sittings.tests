// Tapes last from one sitting to the next, whatever else happens to their folder. The tests of how
// a sitting ends are in way_out.tests.
import file_details
import io
import sim
import server/scenarios { main_host }
import /test/sample_tapes { with_catches }
import ./machine {
  keep_in, kept_in, last_words, on_a_machine, open_game, play, press, quit, screen,
  stand_until_over, tapes_in,
}
import ./player { list_rows }
import ./tape
import ./tape_file

fn move(from: Path, to: Path) { main_host().run_function(() => io.rename(from, to)) }

fn best_file_in(folder: Path) -> Text { tape_file.name_for(kept_in(folder).shelf.entries[0]) }

test "three sittings' runs are ranked, and listed at the fourth" with scenarios {
  set_time_limit(120s)
  on_a_machine(() => {
    for (seed, score, rank) in [
      (0, " Score 25,800, your best yet ", " Seed 0, rank 1 "),
      (65, " Score 12,600 ", " Seed 65, rank 2 "),
      (2, " Score 27,000, your best yet ", " Seed 2, rank 1 "),
    ] {
      game = open_game("--seed {seed}")
      play(game, tape.ring_walk(seed))
      box = screen(game).lines()[1..].join("\n")
      expect box.contains(score) and box.contains(rank)
      expect quit(game) == ""
    }

    fourth = open_game("")
    expect list_rows(press(fourth, "t"))
      == ["▸ 1 27,000 18 78 2", "2 25,800 19 82 0", "3 12,600 16 60 65"]
    expect press(fourth, "\x1b\r").contains("Best 27,000")
    expect tapes_in("/home/me/.local/share/me-and-my-feedback")
      == [tape.ring_walk(2), tape.ring_walk(0), tape.ring_walk(65)]
  })
}

test "a run with swaps is kept as it was played, for a later sitting" with scenarios {
  on_a_machine(() => {
    (swapping, _) = tape.with_swaps()
    game = open_game()
    play(game, swapping)
    expect quit(game) == "" and tapes_in("tapes") == [swapping]
  })
}

test "two games on one folder each keep their run, up to where it was left" with scenarios {
  on_a_machine(() => {
    (first, second) = (open_game(), open_game())
    scenarios.wait(25ms)
    play(first, with_catches(1))
    first.type_text("p")
    scenarios.wait(25ms)
    play(second, with_catches(2))
    first.type_text("q")
    second.signal(:hup)
    expect last_words(first) == "" and last_words(second, 129) == ""
    expect list_rows(press(open_game(), "t")).map(row => row.contains(" 300 ")) == [true, false]
    expect tapes_in("tapes") == [with_catches(2), with_catches(1)]
  })
}

test "another game's tape counts in the next list, and in the next run's Best" with scenarios {
  on_a_machine(() => {
    game = open_game()
    keep_in("tapes", [with_catches(2)])
    (keys, words) = each(("t", " 300 "), ("\r", "Best 300"))
    expect press(game, keys).contains(words)
  })
}

test "the list is whole, wherever in its read another game replaces the tenth tape" with scenarios {
  set_time_limit(120s)
  on_a_machine(() => {
    keep_in("tapes", List.filled(10, with_catches(1)))
    game = open_game()
    operation = each(1..=60)
    (_, other_save) = sim.pause_at_file_operation(
      operation,
      1s,
      () => press(game, "t"),
      _ => keep_in("tapes", [with_catches(2)]),
    )

    if operation == 60 { expect other_save is none }  // So no operation was left out.

    scenarios.wait(2s)
    rows = list_rows(screen(game))
    expect rows.size == 10 and rows[0].starts_with("▸ 1 300 ") == (other_save is not none)
    expect not screen(game).contains("Tapes can't")
    expect quit(game) == "" and game.stderr() == ""
  })
}

test "tapes that were moved away don't keep a run out, and aren't written back" with scenarios {
  on_a_machine(() => {
    ten = List.filled(10, with_catches(2))
    keep_in("tapes", ten)
    game = open_game()
    move("tapes", "moved")
    expect press(game, "t").contains("No tapes yet")
    game.type_text("\x1b")
    scenarios.wait(125ms)
    play(game, with_catches(1))
    expect screen(game).contains("Best 100 ")
    expect quit(game) == "" and tapes_in("tapes") == [with_catches(1)]
    expect tapes_in("moved") == ten
  })
}

test "one tape that's removed makes room for one run" with scenarios {
  on_a_machine(() => {
    nine = List.filled(9, with_catches(2))
    keep_in("tapes", nine + [with_catches(3)])
    game = open_game()
    move("tapes/{best_file_in("tapes")}", "best")
    expect list_rows(press(game, "t")).size == 9
    game.type_text("\x1b")
    scenarios.wait(125ms)
    play(game, with_catches(1))
    expect quit(game) == "" and tapes_in("tapes") == nine + [with_catches(1)]
  })
}

test "the list and Best follow a tape out of the folder and back" with scenarios {
  set_time_limit(120s)
  on_a_machine(() => {
    keep_in("tapes", [tape.ring_walk(2), tape.ring_walk(0), tape.ring_walk(65)])
    best = best_file_in("tapes")
    game = open_game()
    move("tapes/{best}", "best")
    expect list_rows(press(game, "t")) == ["▸ 1 25,800 19 82 0", "2 12,600 16 60 65"]
    expect press(game, "\x1b\r").contains("Best 25,800")

    move("best", "tapes/{best}")
    stand_until_over(game)
    expect screen(game).contains("Best 27,000")
    rows = list_rows(press(game, "t"))
    expect rows == ["▸ 1 27,000 18 78 2", "2 25,800 19 82 0", "3 12,600 16 60 65"]

    main_host().edit_disk(disk => disk.denied.push("tapes"))
    list = press(game, "\x1bt")
    expect list_rows(list) == rows and list.contains("Tapes can't be read: access is denied")
  })
}

test "Best is the latest run's until another starts, though its tape is gone" with scenarios {
  on_a_machine(() => {
    game = open_game()
    play(game, with_catches(1))
    stand_until_over(game)
    move("tapes", "moved")
    expect press(game, "t").contains("No tapes yet")
    expect press(game, "\x1bx").contains("Best 100 ") and press(game, "\r").contains("Best 0 ")
    expect quit(game) == "" and tapes_in("tapes").is_empty()
  })
}

test "a tape stays open when its file is removed, and its list keeps a chosen row" with scenarios {
  on_a_machine(() => {
    keep_in("tapes", [with_catches(2), with_catches(1)])
    best = best_file_in("tapes")
    game = open_game()
    expect press(game, "ts\r\r").contains("Practice")
    move("tapes", "moved")
    main_host().run_function(() => io.make_folders("tapes"))
    move("moved/{best}", "tapes/{best}")
    stand_until_over(game)
    rows = list_rows(press(game, "t"))
    expect rows.size == 1 and rows[0].starts_with("▸ 1 300 ")
    expect press(game, "\x1br").contains("Tape 0:00 / 0:03")
    expect list_rows(press(game, "\x1bx")) == rows
  })
}

test "if the folder is an ordinary file, the game plays on and leaves it alone" with scenarios {
  on_a_machine(() => {
    scenarios.write_file("tapes", "my shopping list")
    game = open_game()
    play(game, with_catches(1))
    game.type_text(" ")
    while not screen(game).contains("Game over") { scenarios.wait(20s) }
    list = press(game, "t")
    expect list.contains(" 100 ") and list.contains("Tapes can't be saved: ")
    words = quit(game)
    expect words.starts_with("feedback: Tapes can't be saved: ") and words.lines().size == 1
    expect scenarios.read_file("tapes") == "my shopping list"
  })
}

test "tapes that were cut in half are reported, and kept byte for byte" with scenarios {
  on_a_machine(() => {
    keep_in("tapes", [tape.ring_walk(0), tape.ring_walk(65), tape.ring_walk(2)])
    files = main_host().edit_disk(disk => copy disk.files)
    halves = files.filter_map((path, whole) => {
      if path.contains("tapes/") { ("{path}", copy whole[..whole.size / 2]) } else { none }
    })

    for (path, half) in halves { scenarios.write_file(path, half) }

    game = open_game()
    list = press(game, "t")
    expect list.contains("No tapes yet") and list.contains("Tapes can't be read: ")
    game.type_text("\x1b")
    scenarios.wait(125ms)
    play(game, with_catches(1))
    expect quit(game).starts_with("feedback: Tapes can't be read: ")
    expect halves.size == 3
      and halves.all(((path, half)) => scenarios.read_file_bytes(path) == half)
    expect tapes_in("tapes").map(kept => kept.score) == [100]
  })
}

test "a link to a tape outside the folder is refused with one line, and left alone" with scenarios {
  on_a_machine(() => {
    keep_in("tapes", [with_catches(1)])
    keep_in("other", [with_catches(2)])
    move("other/{best_file_in("other")}", "other/good.tape")
    main_host().run_function(() => {
      file_details.make_symlink("../other/good.tape", "tapes/kept.tape")
    })

    game = open_game()
    problem = "Tapes can't be read: access is denied (tapes/kept.tape)"
    list = press(game, "t")
    expect list_rows(list) == ["▸ 1 100 1 3 1"] and list.contains(problem)
    expect quit(game) == "feedback: {problem}"
    target = main_host().run_function(() => file_details.link_target("tapes/kept.tape"))
    expect target == "../other/good.tape".bytes and tapes_in("other") == [with_catches(2)]
  })
}

test "whatever fails as two games save at once, none of the ten best is lost" with scenarios {
  set_time_limit(120s)
  on_a_machine(() => {
    keep_in("tapes", List.filled(10, with_catches(1)))
    before = kept_in("tapes").shelf.entries
    games = [2, 3].map(groups => {
      game = open_game()
      play(game, with_catches(groups))
      expect press(game, "p").contains("Paused")
      (game, with_catches(groups))
    })

    sim.set_max_delay(100ms)
    simulate(() => {
      for (game, _) in games { game.type_text("q") }
      for (game, _) in games { expect game.wait_for_exit(1m) is not none }
    })

    // A run may be missing only if its game was killed, or said that it couldn't be saved.
    after = kept_in("tapes")
    added = after.shelf.entries.filter(entry => entry.tape.score > 100)
    for (game, run) in games {
      is_saved = game.exit_code() == 0 and not screen(game).contains("can't be saved")
      count = added.count(entry => entry.tape.value == run)
      expect count == 1 or (count == 0 and not is_saved)
    }

    expect after.shelf.entries == added + before[..10 - added.size] and after.trouble() is none
  })
}
