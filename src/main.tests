// Starting the program, and its reading of keys.
import server/scenarios { CommandResult, run_command }
import ./floor { Heading }

test "a wrong option is reported, with no need for a terminal" with scenarios {
  (arguments, problem) = each(
    ("--seed x", "--seed has to be an integer"),
    ("--tapes", "--tapes needs a value after it: DIR"),
  )
  scenarios.run(main, autostart: false, () => {
    expect run_command(arguments)
      == CommandResult { exit_code: 2, stderr: "feedback: {problem} (see --help)\n" }
  })
}

test "--help lists the options, with no need for a terminal" with scenarios {
  scenarios.run(main, autostart: false, () => {
    help = run_command("--help")
    expect help.exit_code == 0 and help.stderr == ""
    expect help.stdout.contains("--seed N") and help.stdout.contains("--tapes DIR")
  })
}

test "it says so if there's no terminal" with main {
  Terminal.attached = false
  expect main() == 1 and Log.lines.any(line => line.contains("can't use the terminal"))
}

test "Esc pauses even if another key comes just after it" with main {
  run_as_written()
  Stdin.after(100ms, "\r")
  Stdin.after(1s, "\x1b")
  Stdin.after(1030ms, "d")
  Stdin.after(2s, "q")
  expect main() == 0 and Stdout.out.contains("Paused")
}

// What each key asks for: a way to run, or none if it pauses or carries on.
table Press | bytes: Str | heading: Heading? {
  escape    | "\x1b"     | none
  pause     | "p"        | none
  enter     | "\r"       | none
  up        | "\x1b[A"   | :up
  down      | "\x1bOB"   | :down
  left      | "H"        | :left
  right     | "d"        | :right
  space     | " "        | :still
}

type GapInMs = Int where 0 <= it <= 100

test "every key counts, however soon it comes after another" (presses: List<(Press, GapInMs)>)
    with main {
  run_as_written()
  var time = 100ms, is_paused = false, heading = Heading.still
  for (press, gap) in presses.first_items(10) {
    time += Duration.from_ms(gap)
    Stdin.after(time, press.bytes)
    match press.heading {
      some(way) => if not is_paused { heading = way }
      none => is_paused = not is_paused
    }
  }

  Stdin.after(time + 200ms, "q")
  var app = App.new(1)
  app.start_run()
  expect way_out.play_and_leave(edit app) is :quit
  expect (app.mode is :paused) == is_paused and app.run.heading == heading
}
