// The list, a tape and practice, as the player sees them.
import extra/tui
import ./game
import ./player {
  Button, key_for, left, list_rows, new_player, playing, right, watching, with_three_tapes,
}
import ./ring_walker
import ./scene

// ---- The list

test "T on the title screen says that there are no tapes, and Esc goes back" {
  var player = new_player()
  title = player.screen()
  player.press("t\x1b[B\x1b[A\r")
  player.wait(5)
  expect player.screen().contains("No tapes yet") and player.app.mode is :title
  player.press("\x1b")
  expect player.screen() == title and title.contains("t tapes")
}

test "the list has each tape's rank, score, groups, seconds and seed" {
  var player = with_three_tapes()
  player.press("t")
  expect list_rows(player.screen())
    == ["▸ 1 97,800 26 115 1", "2 27,000 18 78 2", "3 25,800 19 82 0"]
}

test "up and down choose a tape, Enter watches it, and Esc goes back a screen at a time" {
  var player = with_three_tapes()
  box = player.screen()
  (keys, seed) = each(("", 1), ("\x1b[A", 1), ("\x1b[B", 2), ("sssss", 0), ("jjjk", 2))
  player.press("t{keys}")
  list = player.screen()
  player.press("\r")
  player.wait(3)
  expect player.watched().tape.seed == seed and player.watched().run.now == 3
  player.press("\x1b")
  expect player.screen() == list
  player.press("\x1b")
  expect player.screen() == box
}

// ---- Watching

test "R shows the run that just ended, a picture every tick, without its pauses" {
  set_time_limit(120s)
  var player = playing(65), seen = List<(Text, Text, Text)>()
  while player.app.mode is :playing {
    seen.push(player.picture())
    if player.app.run.now == 100 {
      player.press("p")
      player.wait(30)
      player.press("p")
    }

    player.press(key_for(ring_walker.toward_next_ring(player.app.run)))
    player.wait(1)
  }

  player.press("r")
  for picture in seen {
    expect player.picture() == picture
    player.wait(1)
  }

  expect seen[1119].2 == "Your catch saved your copy!"
  expect player.line(0).contains("·····   Score 12,600  ×1   Tape 1:00 / 1:00   Paused")
}

test "a tape pauses on its last picture, which no box covers" {
  var player = playing(16)
  while player.app.mode is :playing { player.app.tick() }
  box = player.screen()
  player.press("r")
  for _ in 0..player.app.run.now + 10 { player.app.review.tick() }
  player.press(each("", "p", " "))
  player.wait(3)
  var field = tui.Frame.new((80, 22))
  scene.draw(edit field, player.app.run)
  expect player.picture().1 == field.text() and player.watched().is_paused
  player.press("\x1b")
  expect player.screen() == box
}

test "P or Space pauses a tape and carries on" {
  var player = playing()
  ring_walker.walk_to_end(edit player.app)
  player.press("r")
  player.wait(25)
  player.press(each("p", " "))
  player.wait(10)
  expect player.watched().run.now == 25 and player.line(0).contains("Tape 0:01 / 1:55   Paused")
  player.press(each("P", " "))
  player.wait(10)
  expect player.watched().run.now == 35 and not player.screen().contains("Paused")
}

test "left and right jump five seconds, and stop at either end" {
  var player = watching(0)
  player.press(left)
  expect player.watched().run.now == 0
  player.press(right.repeat(4))
  expect player.watched().run.now == 400
  expect player.line(0).contains("♥♥♥♥♥   Score 3,300  ×6   Tape 0:20 / 1:22")
  player.press(right.repeat(13))
  expect player.watched().run.now == 1650 and player.line(0).contains("·····   Score 25,800")
  player.press(left)
  expect player.watched().run.now == 1550 and player.line(0).contains("♥····   Score 20,800  ×5")
}

test "a tape has the same news after a jump" {
  var player = watching(65)
  player.press(right.repeat(12) + left + " ")
  player.wait(19)
  expect player.watched().run.now == 1119
    and player.line(23).contains("Your catch saved your copy!")
}

test "B goes to two seconds before each step that was burned, and then starts again" {
  var player = watching(2)
  for tick in [234, 984, 1296, 1471, 1510, 234] {
    player.press("b")
    player.wait(2)
    expect player.watched().run.now == tick and player.watched().is_paused
  }
}

test "a jump leaves a tape playing" {
  var player = watching(2)
  (keys, tick) = each((left, 0), (right, 100), ("B", 234))
  player.press("p{keys}")
  player.wait(2)
  expect player.watched().run.now == tick + 2
}

// ---- Practice

test "a tape is taken over three times from one tick, and the list stays as it was" {
  var player = with_three_tapes()
  shelf = player.app.library.shelf
  player.press("tss\rp{right.repeat(4)}\r")
  for tick in 340..400 {
    expect player.practice().run.now == tick
    expect player.line(23).contains("Your turn in {3 - (tick - 340) / 20}")
    player.wait(1)
  }

  expect not player.screen().contains("Your turn") and player.practice().run.heading is :left
  expect player.finish_practice(_ => none) == game.Burn { depth: 1, tick: 416 }
  expect player.practice().run.now == 1278 and player.box_line("Score") == "Score 3,300"

  player.press("\r")
  player.wait(30)
  player.press(right)
  player.wait(30)
  expect player.finish_practice(_ => none) == game.Burn { depth: 0, tick: 403 }
  expect player.practice().run.now == 1441 and player.box_line("Score") == "Score 3,300"

  player.press("r")
  expect player.watched().run.now == 400 and player.watched().is_paused
  player.press("\r")
  player.wait(60)
  _ = player.finish_practice(run => ring_walker.toward_next_ring(run))
  expect player.practice().run.now == 1650 and player.box_line("Score") == "Score 25,800"
  player.press("t")
  expect list_rows(player.screen()).size == 3 and player.app.library.shelf == shelf
}

test "practice from tick 0 isn't ranked, isn't the best, and uses no seed" {
  var player = new_player(1)
  expect player.score_line_after(1) == "Score 100, your best yet"
  box = player.screen()
  player.press("r")
  first_picture = player.picture().1
  player.press("\r")
  for _ in 0..=60 {
    expect player.picture().1 == first_picture and player.practice().run.now == 0
    player.wait(1)
  }

  _ = player.finish_practice(run => {
    if run.catches < 2 { run.group.route.heading_at(run.now) } else { :still }
  })

  expect player.box_line("Score") == "Score 300" and not player.screen().contains("rank")
  expect player.line(0).contains("Practice") and player.line(0).contains("Best 100 ")
  player.press("r\x1b")
  expect player.screen() == box
  player.press("\r")
  expect player.app.mode is :playing and player.app.tape.seed == 2 and player.kept() == [(100, 1)]
}

test "Enter does nothing where no life is left" {
  var player = watching(0)
  player.press(right.repeat(17))
  end = player.screen()
  player.press("\r")
  expect player.screen() == end and player.watched().run.now == 1650
}

test "R returns from practice at any time to the tape, paused where it was taken over" {
  var player = watching(0)
  player.press("{right}p")
  player.wait(7)
  player.press("\r")
  player.wait(each(0, 30, 90))
  player.press(each("r", "pr"))
  player.wait(5)
  expect player.watched().run.now == 107 and player.watched().is_paused
}

test "practice pauses by a run's keys" {
  var player = watching(0)
  player.press("\r")
  player.wait(70)
  player.press(each("p", "\x1b", "\r"))
  player.wait(5)
  expect player.screen().contains("Paused") and player.practice().run.now == 10
  player.press(each("p", "\x1b", "\r"))
  player.wait(1)
  expect not player.screen().contains("Paused") and player.practice().run.now == 11
}

// ---- All three

// The keys that lead from a game-over screen to the list, a tape, practice and its pause.
const review_screens: List<Text> = ["t", "r", "r\r", "r\rp"]

test "Q quits from the list, a tape and practice" {
  var player = playing()
  ring_walker.walk_to_end(edit player.app)
  player.press(each(review_screens) + "q")
  expect player.session.has_quit()
}

type ReviewAction = press(Button) | list | back | burn | wait(u8)

test "no keys change a tape, the list, Best or the next seed while they're being reviewed" (
  actions: List<ReviewAction>,
) {
  var player = new_player(1)
  _ = player.score_line_after(1)
  (box, shelf, recorded) = (player.screen(), player.app.library.shelf, player.app.tape)
  for action in actions.first_items(30) {
    if not player.app.review.is_open() { player.press("r") }
    match action {
      :press(button) => player.press(button.keys)
      :list => player.press("t")
      :back => player.press("r")
      :burn => player.press("b")
      :wait(ticks) => for _ in 0..Int(ticks) * 4 { player.app.review.tick() }
    }

    expect player.app.library.shelf == shelf and player.app.tape == recorded
    expect player.app.best_score() == 100
  }

  while player.app.review.is_open() { player.press("r\x1b") }
  expect player.screen() == box
  player.press("\r")
  expect player.app.tape.seed == 2
}
