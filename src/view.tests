import extra/tui
import ./floor { Heading }
import ./game { Game }
import ./palette
import ./scene
import /test/sample_tapes { with_catches }
import ./player {
  Button, key_for, left, list_rows, new_player, playing, right, watching, with_three_tapes, Player,
}
import ./ring_walker
import ./hints

test "the figure keeps walking until Space stops it" {
  var player = playing()
  before = player.screen()
  player.press("\x1b[C")
  player.wait(5)
  player.press("\x1b[A")
  player.wait(2)
  player.press(" ")
  player.wait(3)
  expect player.app.run.trail.figure(0) == floor.Spot { x: 5, y: -2 }
  expect player.screen() != before
}

test "the game moves 20 times a second, however many keys are pressed" {
  var player = playing()
  for _ in 0..100 {
    player.session.advance(10ms)
    player.press("d")
  }

  expect player.app.run.now == 20 and player.app.run.trail.figure(0).x == 20
}

test "the letter keys steer too, even with Caps Lock on" {
  var player = playing()
  for key in each("wasd", "khjl", "WASD").chars {
    player.press("{key}")
    player.wait(if key is 'w' | 'k' | 'W' | 'a' | 'h' | 'A' { 3 } else { 1 })
  }

  expect player.app.run.trail.figure(0) == floor.Spot { x: -2, y: -2 }
}

test "every screen draws on a terminal of any size" {
  columns = each(0, 1, 7, 300)
  rows = each(0, 1, 3, 90)
  var player = new_player(size: (columns, rows))
  for key in ["", "\r", "p"] {
    player.press(key)
    expect player.screen().lines().all(line => line.char_count() <= columns)
  }
}

test "P pauses and carries on" {
  var player = playing()
  player.press("p")
  player.wait(10)
  expect player.screen().contains("Paused") and player.app.run.now == 0
  player.press("p")
  player.wait(10)
  expect not player.screen().contains("Paused") and player.app.run.now == 10
}

test "each key that pauses also carries on the same run" {
  var player = playing()
  player.wait(10)
  player.press(each("p", "\x1b", "\r"))
  expect player.screen().contains("Paused")
  player.press(each("p", "\x1b", "\r"))
  player.wait(1)
  expect not player.screen().contains("Paused") and player.app.run.now == 11
}

test "after the last life, Enter plays again and Space doesn't" {
  var player = playing()
  while player.app.mode is :playing { player.app.tick() }
  player.press(" ")
  expect player.screen().contains("Game over")
  player.press("\r")
  expect player.screen().contains("♥♥♥♥♥") and not player.screen().contains("Game over")
}

test "a spark is on the screen from the tick that it appears" {
  var player = playing()
  expect not player.screen().contains("▾")
  while player.app.run.sparks.is_empty() { player.wait(1) }
  expect player.screen().contains("▾")
  player.wait(61)
  expect player.screen().contains("✶")
}

test "typing a group's route scores it" {
  var player = playing()
  expect player.screen().contains("♥♥♥♥♥   Score 0  ×1   Best 0   Frames ■ ■")
  expect player.screen().contains("◆")
  route = copy player.app.run.group.route
  for heading in route.headings {
    player.press(key_for(heading))
    player.wait(1)
  }

  expect player.screen().contains("♥♥♥♥♥   Score 100  ×2")
  expect player.screen().contains("2 together!  +100")
}

test "the rings are numbered, and one that has been visited is ticked" {
  var player = playing(4)
  field = player.screen().lines()[1..].join("\n")
  expect field.contains("1") and field.contains("2") and not field.contains("✓")
  route = copy player.app.run.group.route
  for heading in route.headings[..route.headings.size - 25] {
    player.press(key_for(heading))
    player.wait(1)
  }

  expect player.screen().contains("✓")
}

test "a cross is drawn when a spark is coming for a copy" {
  var player = playing()
  while hints.crosses(player.app.run.sparks, floor.middle, player.app.run.now).is_empty() {
    player.wait(1)
  }

  player.wait(60)
  expect player.screen().contains("✕")
}

test "a cross is shown beside the hanging spark that has its cell" {
  var player = playing(6)
  player.press(key_for(:up))
  for tick in 2355..=2373 {
    player.run_to(tick)
    expect player.cell(2, 41).0 is '▾' | '▼'
    expect player.cell(2, 40)
      == ('✕', if tick <= 2368 { palette.faint(1) } else { palette.bright(1) })
  }

  player.run_to(2374)
  expect player.cell(3, 41) == ('✕', palette.bright(1)) and player.cell(2, 40).0 != '✕'
  player.run_to(2395)
  expect player.app.run.last_burn == game.Burn { depth: 1, tick: 2395 }
  while player.app.mode is :playing { player.app.tick() }
  expect player.app.run.now == 3615
}

test "a cross is shown beside the falling spark that has its cell" {
  var player = playing(1114)
  ring_walker.walk_to(edit player.app, 577)
  expect player.cell(6, 49).0 == '✶' and player.cell(6, 48) == ('✕', palette.bright(1))
  ring_walker.walk_to(edit player.app, 582)
  expect player.cell(7, 49) == ('✕', palette.bright(1))
  ring_walker.walk_to_end(edit player.app)
  expect player.app.run.now == 911 and player.app.run.score == 7000
}

test "a ring's check mark shows while the player stands on it" {
  var player = playing(4)
  while player.app.run.trail.figure(0) != player.app.run.group.targets[0].spot {
    run = copy player.app.run
    player.press(key_for(run.group.route.headings[run.now]))
    player.wait(1)
  }

  expect player.screen().contains("✓")
}

test "nothing covers or cuts off the field during play, even with every frame open" {
  (columns, rows) = each((80, 24), (141, 43))
  var player = new_player(size: (columns, rows))
  player.press("\r")
  while player.app.run.now < 3000 {
    player.app.steer(player.app.run.group.route.heading_at(player.app.run.now) else :still)
    player.app.tick()
  }

  var field = tui.Frame.new((columns, rows - 2))
  scene.draw(edit field, player.app.run)
  expect player.screen().lines()[1..rows - 1].join("\n") == field.text()
  expect player.screen().contains("Frames ■ ■ ■ ■ ■ ■")
}

type Action = press(Button) | wait(Moments)
type Moments = Int where 1 <= it <= 30

test "the figures go where the keys say, and no key starts a run again" (actions: List<Action>) {
  var player = playing(), path: List<(Int, Int)> = [(0, 0)], way = (0, 0), is_paused = false

  // These take at most 15 seconds, which is too soon to lose five lives.
  for action in actions.first_items(10) {
    match action {
      :press(button) => {
        player.press(button.keys)
        turn = match button {
          :up => (0, -1)
          :down => (0, 1)
          :left => (-1, 0)
          :right => (1, 0)
          :space => (0, 0)
          :pause | :escape | :enter | :swap | :other => way
        }

        if not is_paused { way = turn }
        if button is :pause | :escape | :enter { is_paused = not is_paused }
      }
      :wait(ticks) => {
        player.wait(ticks)
        for _ in 0..if is_paused { 0 } else { ticks } {
          (x, y) = path[path.size - 1]
          path.push(((x + way.0).clamp(-36, 36), (y + way.1).clamp(-18, 18)))
        }
      }
    }

    expect player.screen().contains("Paused") == is_paused
    expect player.app.run.now == path.size - 1
    for depth in 0..=2 {
      spot = player.app.run.trail.figure(depth)
      expect (Int(spot.x), Int(spot.y)) == path[max(path.size - 1 - 20 * depth, 0)]
    }
  }
}

test "a terminal that can't keep up slows the game, which doesn't jump ahead" {
  var player = playing()
  player.session.advance(3s)
  _ = player.screen()
  expect player.app.run.now == 1
}

test "a tie isn't called the best yet" {
  var player = new_player(1)
  expect player.score_line_after(1) == "Score 100, your best yet"
  expect player.score_line_after(1) == "Score 100"
}

test "a worse run isn't called the best yet" {
  var player = new_player(1)
  expect player.score_line_after(2) == "Score 300, your best yet"
  expect player.score_line_after(1) == "Score 100"
  expect player.screen().lines()[0].contains("Best 300")
}

type Catches = Int where 0 <= it <= 2

test "a run is the best yet only if it scores, and beats every earlier run" (runs: [Catches; 4]) {
  var player = new_player(1), earlier = List<Int>()
  for groups in runs {
    line = player.score_line_after(groups)
    score = player.app.run.score
    is_best = score > 0 and earlier.all(other => other < score)
    expect line == "Score {score}{if is_best { ", your best yet" } else { "" }}"
    earlier.push(score)
    expect player.screen().lines()[0].contains("Best {earlier.max() else 0} ")
  }
}

test "beating only the run before isn't the best yet" {
  var player = new_player(1)
  lines = [player.score_line_after(2), player.score_line_after(0), player.score_line_after(1)]
  expect lines == ["Score 300, your best yet", "Score 0", "Score 100"]
}

test "R shows the run that just ended, a picture every tick, without its pauses" {
  set_time_limit(120s)
  var player = playing(65), seen = List<(Text, Text, Text)>()
  while player.app.mode is :playing {
    seen.push(player.picture())
    if player.app.run.now == 100 {
      player.press("p")
      player.wait(30)
      player.press("p")
    }

    player.press(key_for(ring_walker.toward_next_ring(player.app.run)))
    player.wait(1)
  }

  player.press("r")
  for picture in seen {
    expect player.picture() == picture
    player.wait(1)
  }

  expect seen[1119].2 == "Your catch saved your copy!"
  expect player.line(0).contains("·····   Score 12,600  ×1   Tape 1:00 / 1:00   Paused")
}

test "a tape pauses on its last picture, which no box covers" {
  var player = playing(16)
  while player.app.mode is :playing { player.app.tick() }
  box = player.screen()
  player.press("r")
  for _ in 0..player.app.run.now + 10 { player.app.review.tick() }
  player.press(each("", "p", " "))
  player.wait(3)
  var field = tui.Frame.new((80, 22))
  scene.draw(edit field, player.app.run)
  expect player.picture().1 == field.text() and player.watched().is_paused
  player.press("\x1b")
  expect player.screen() == box
}

test "P or Space pauses a tape and carries on" {
  var player = playing()
  ring_walker.walk_to_end(edit player.app)
  player.press("r")
  player.wait(25)
  player.press(each("p", " "))
  player.wait(10)
  expect player.watched().run.now == 25 and player.line(0).contains("Tape 0:01 / 1:55   Paused")
  player.press(each("P", " "))
  player.wait(10)
  expect player.watched().run.now == 35 and not player.screen().contains("Paused")
}

test "R does nothing until a run has ended" {
  var player = new_player()
  for keys in ["r", "\rr", "pr"] {
    player.press(keys)
    expect not player.app.review.is_open()
  }
}

test "left and right jump five seconds, and stop at either end" {
  var player = watching(0)
  player.press(left)
  expect player.watched().run.now == 0
  player.press(right.repeat(4))
  expect player.watched().run.now == 400
  expect player.line(0).contains("♥♥♥♥♥   Score 3,300  ×6   Tape 0:20 / 1:22")
  player.press(right.repeat(13))
  expect player.watched().run.now == 1650 and player.line(0).contains("·····   Score 25,800")
  player.press(left)
  expect player.watched().run.now == 1550 and player.line(0).contains("♥····   Score 20,800  ×5")
}

test "a tape has the same news after a jump" {
  var player = watching(65)
  player.press(right.repeat(12) + left + " ")
  player.wait(19)
  expect player.watched().run.now == 1119
    and player.line(23).contains("Your catch saved your copy!")
}

test "B goes to two seconds before each step that was burned, and then starts again" {
  var player = watching(2)
  for tick in [234, 984, 1296, 1471, 1510, 234] {
    player.press("b")
    player.wait(2)
    expect player.watched().run.now == tick and player.watched().is_paused
  }
}

test "a jump leaves a tape playing" {
  var player = watching(2)
  (keys, tick) = each((left, 0), (right, 100), ("B", 234))
  player.press("p{keys}")
  player.wait(2)
  expect player.watched().run.now == tick + 2
}

test "only the ten best runs are kept, and any can be watched when it ends" {
  var player = new_player(1)
  for groups in [1, 1, 1, 2, 1, 1, 1, 1, 1, 1] { _ = player.score_line_after(groups) }
  hundreds = [1, 2, 3, 5, 6, 7, 8, 9, 10].map(seed => (100, seed))
  expect player.kept() == [(300, 4)] + hundreds and player.box_line("Seed") == "Seed 10, rank 10"

  expect player.score_line_after(1) == "Score 100" and player.box_line("Seed") == "Seed 11"
  player.press("r")
  expect player.watched().tape.seed == 11 and player.kept() == [(300, 4)] + hundreds
  player.press("\x1b")

  expect player.score_line_after(2) == "Score 300" and player.box_line("Seed") == "Seed 12, rank 2"
  expect player.kept() == [(300, 4), (300, 12)] + hundreds[..8]
}

test "a run that scores nothing is never kept" {
  var player = new_player(1)
  expect player.score_line_after(0) == "Score 0" and player.box_line("Seed") == "Seed 1"
  expect player.kept().is_empty()
}

test "the box has room for the longest seed and rank" {
  var player = new_player(Int.max_value() - 8)
  for _ in 0..10 { _ = player.score_line_after(1) }
  expect player.box_line("Seed") == "Seed -9223372036854775808, rank 10"
}

test "T on the title screen says that there are no tapes, and Esc goes back" {
  var player = new_player()
  title = player.screen()
  player.press("t\x1b[B\x1b[A\r")
  player.wait(5)
  expect player.screen().contains("No tapes yet") and player.app.mode is :title
  player.press("\x1b")
  expect player.screen() == title and title.contains("t tapes")
}

test "T does nothing during a run" {
  var player = playing()
  player.press(each("t", "pt"))
  expect not player.app.review.is_open()
}

test "the list has each tape's rank, score, groups, seconds and seed" {
  var player = with_three_tapes()
  player.press("t")
  expect list_rows(player.screen())
    == ["▸ 1 97,800 26 115 1", "2 27,000 18 78 2", "3 25,800 19 82 0"]
}

test "up and down choose a tape, Enter watches it, and Esc goes back a screen at a time" {
  var player = with_three_tapes()
  box = player.screen()
  (keys, seed) = each(("", 1), ("\x1b[A", 1), ("\x1b[B", 2), ("sssss", 0), ("jjjk", 2))
  player.press("t{keys}")
  list = player.screen()
  player.press("\r")
  player.wait(3)
  expect player.watched().tape.seed == seed and player.watched().run.now == 3
  player.press("\x1b")
  expect player.screen() == list
  player.press("\x1b")
  expect player.screen() == box
}

test "a tape is taken over three times from one tick, and the list stays as it was" {
  var player = with_three_tapes()
  shelf = player.app.library.shelf
  player.press("tss\rp{right.repeat(4)}\r")
  for tick in 340..400 {
    expect player.practice().run.now == tick
    expect player.line(23).contains("Your turn in {3 - (tick - 340) / 20}")
    player.wait(1)
  }

  expect not player.screen().contains("Your turn") and player.practice().run.heading is :left
  expect player.finish_practice(_ => none) == game.Burn { depth: 1, tick: 416 }
  expect player.practice().run.now == 1278 and player.box_line("Score") == "Score 3,300"

  player.press("\r")
  player.wait(30)
  player.press(right)
  player.wait(30)
  expect player.finish_practice(_ => none) == game.Burn { depth: 0, tick: 403 }
  expect player.practice().run.now == 1441 and player.box_line("Score") == "Score 3,300"

  player.press("r")
  expect player.watched().run.now == 400 and player.watched().is_paused
  player.press("\r")
  player.wait(60)
  _ = player.finish_practice(run => ring_walker.toward_next_ring(run))
  expect player.practice().run.now == 1650 and player.box_line("Score") == "Score 25,800"
  player.press("t")
  expect list_rows(player.screen()).size == 3 and player.app.library.shelf == shelf
}

test "practice from tick 0 isn't ranked, isn't the best, and uses no seed" {
  var player = new_player(1)
  expect player.score_line_after(1) == "Score 100, your best yet"
  box = player.screen()
  player.press("r")
  first_picture = player.picture().1
  player.press("\r")
  for _ in 0..=60 {
    expect player.picture().1 == first_picture and player.practice().run.now == 0
    player.wait(1)
  }

  _ = player.finish_practice(run => {
    if run.catches < 2 { run.group.route.heading_at(run.now) } else { :still }
  })

  expect player.box_line("Score") == "Score 300" and not player.screen().contains("rank")
  expect player.line(0).contains("Practice") and player.line(0).contains("Best 100 ")
  player.press("r\x1b")
  expect player.screen() == box
  player.press("\r")
  expect player.app.mode is :playing and player.app.tape.seed == 2 and player.kept() == [(100, 1)]
}

test "Enter does nothing where no life is left" {
  var player = watching(0)
  player.press(right.repeat(17))
  end = player.screen()
  player.press("\r")
  expect player.screen() == end and player.watched().run.now == 1650
}

test "R returns from practice at any time to the tape, paused where it was taken over" {
  var player = watching(0)
  player.press("{right}p")
  player.wait(7)
  player.press("\r")
  player.wait(each(0, 30, 90))
  player.press(each("r", "pr"))
  player.wait(5)
  expect player.watched().run.now == 107 and player.watched().is_paused
}

test "practice pauses by a run's keys" {
  var player = watching(0)
  player.press("\r")
  player.wait(70)
  player.press(each("p", "\x1b", "\r"))
  player.wait(5)
  expect player.screen().contains("Paused") and player.practice().run.now == 10
  player.press(each("p", "\x1b", "\r"))
  player.wait(1)
  expect not player.screen().contains("Paused") and player.practice().run.now == 11
}

// The keys that lead from a game-over screen to each screen that's new with tapes.
const review_screens: List<Text> = ["t", "r", "r\r", "r\rp"]

test "Q quits from the list, a tape and practice" {
  var player = playing()
  ring_walker.walk_to_end(edit player.app)
  player.press(each(review_screens) + "q")
  expect player.session.has_quit()
}

test "the list, a tape and practice draw on a terminal of any size" {
  columns = each(0, 1, 7, 300)
  rows = each(0, 1, 3, 90)
  var player = new_player(size: (columns, rows))
  player.press("\r")
  ring_walker.walk_to_end(edit player.app)
  for keys in ["t", "\r", "\r", "p"] {
    player.press(keys)
    expect player.screen().lines().all(line => line.char_count() <= columns)
  }
}

test "a tape's keys fit beside the longest news, and an hour's score beside its time" {
  var player = playing(2)
  ring_walker.walk_to_end(edit player.app)
  player.press("r{"b".repeat(5)}")
  player.wait(59)
  expect player.line(23).ends_with("p pause  ←→ 5 s  b burn  enter take over")
  player.wait(1)
  expect player.line(23).starts_with("A spark burned your copy from 1 s ago!  ")

  player.app.review.watch(Frozen.of(with_catches(444)))
  player.press("p")
  for _ in 0..720 { player.session.send_keys(right) }
  expect not player.screen().contains("…")
    and player.line(0).ends_with("Paused    esc back  q quit")
  player.press("\r")
  expect player.line(0).trim().starts_with("Practice")
    and player.line(0).trim().ends_with("■ ■ ■ ■ ■ ■")
}

type ReviewAction = press(Button) | list | back | burn | wait(u8)

test "no keys change a tape, the list, Best or the next seed while they're being reviewed" (
  actions: List<ReviewAction>,
) {
  var player = new_player(1)
  _ = player.score_line_after(1)
  (box, shelf, recorded) = (player.screen(), player.app.library.shelf, player.app.tape)
  for action in actions.first_items(30) {
    if not player.app.review.is_open() { player.press("r") }
    match action {
      :press(button) => player.press(button.keys)
      :list => player.press("t")
      :back => player.press("r")
      :burn => player.press("b")
      :wait(ticks) => for _ in 0..Int(ticks) * 4 { player.app.review.tick() }
    }

    expect player.app.library.shelf == shelf and player.app.tape == recorded
    expect player.app.best_score() == 100
  }

  while player.app.review.is_open() { player.press("r\x1b") }
  expect player.screen() == box
  player.press("\r")
  expect player.app.tape.seed == 2
}

const offer = "n new group"

test "N isn't offered before a group's ten seconds are up, and isn't remembered" {
  var player = playing(2761)
  first = player.app.run.group
  player.run_to(199)
  expect player.line(23).trim() == "arrows steer   space stop   p pause   q quit"
  player.press("n")
  player.wait(1)
  expect player.line(23).trim() == "arrows steer   space stop   n new group   p pause   q quit"
  player.wait(10)
  expect player.app.run.now == 210 and player.app.run.group == first
}

test "N gives a new group at the next tick, which has its own ten seconds" {
  var player = playing(2761)
  first = player.app.run.group
  player.run_to(200)
  player.press(each("n", "N", "nn"))
  expect player.app.run.group == first
  player.wait(1)
  second = player.app.run.group
  expect second.targets != first.targets and second.targets.size == 2
  expect player.line(0).contains("♥♥♥♥♥   Score 0  ×1") and player.line(23).trim() == "New group"
  player.wait(1)
  player.press("n")
  player.run_to(400)
  expect player.app.run.group == second and not player.app.can_swap()
  player.wait(1)
  expect player.app.can_swap()
}

test "a swap costs the multiplier, and isn't counted among the groups" {
  var player = playing(972)
  player.catch_groups(3)
  expect player.app.run.now == 171
  player.run_to(371)
  expect player.line(0).contains("Score 600  ×4")
  player.press("n")
  player.wait(1)
  expect player.line(0).contains("Score 600  ×1")
  expect player.app.run.group.route.starts_at == 372 and player.app.run.group.targets.size == 3
  player.catch_groups(4)
  expect player.line(0).contains("Score 900  ×2")
  while player.app.mode is :playing { player.app.tick() }
  expect player.box_line("4").starts_with("4 groups in")
}

test "a swap keeps the number of targets, though another frame has opened" {
  var player = playing(263)
  player.catch_groups(6)
  expect player.app.run.now == 437
  player.run_to(700)
  expect player.line(0).contains("Score 5,100  ×7") and player.app.run.deepest() == 3
  player.press("n")
  player.wait(1)
  expect player.app.run.group.route.starts_at == 701 and player.app.run.group.targets.size == 3
}

test "a catch at the swap's tick stands, and the key is forgotten" {
  var player = playing(2761)
  player.run_to(200)
  ring_walker.walk_to(edit player.app, 277)

  var without = copy player.app.run
  player.press("n")
  expect player.app.run.wants_swap
  while player.app.mode is :playing {
    tick = player.app.run.now + 1
    ring_walker.walk_to(edit player.app, tick)
    ring_walker.walk_to(edit without, tick)
    expect game.are_alike(player.app.run, without)
    if without.now == 278 { expect player.line(0).contains("Score 100  ×2") }
  }
}

// Plays seed 336 to its end, with N pressed during a pause.
fn after_n_in_a_pause() -> Player {
  var player = playing(336)
  player.catch_groups(2)
  expect player.app.run.now == 166
  player.run_to(366)
  stuck_on = player.app.run.group
  expect player.line(23).contains(offer)
  player.press("pn")
  expect not player.line(23).contains(offer)
  player.press("p")
  player.wait(5)
  expect player.app.run.group == stuck_on and player.line(0).contains("×3")
  while player.app.mode is :playing { player.app.tick() }
  player
}

test "N does nothing during a pause" {
  player = after_n_in_a_pause()
  expect player.app.run.now == 1682 and player.app.run.score == 300
  expect player.app.run.last_swap is none
}

test "N swaps in practice once the turn is the player's, and leaves the tape as it was" {
  var player = after_n_in_a_pause()
  player.press("rp{right.repeat(4)}")
  stuck_on = player.watched().run.group
  player.press("\r")
  for _ in 0..60 {
    expect not player.line(23).contains(offer)
    player.press("n")
    player.wait(1)
  }

  expect player.practice().run.now == 400 and player.practice().run.group == stuck_on
  player.press("pnp")
  expect not player.practice().run.wants_swap
  expect player.line(23).trim()
    == "arrows steer   space stop   n new group   p pause   r tape   q quit"
  player.press("n")
  player.wait(1)
  group = player.practice().run.group
  expect group.route.starts_at == 401 and group.targets.size == 2
  expect player.line(0).contains("Score 300  ×1") and player.line(23).trim() == "New group"

  player.press("r")
  expect player.watched().run.now == 400 and player.watched().run.group == stuck_on
  expect player.line(0).contains("Score 300  ×3")
}

test "N does nothing on any other screen" {
  (has_played, keys) = each((false, ""), (true, ""), (true, "t"), (true, "r{right.repeat(4)}"))
  screens = ["n", ""].map(key => {
    var player = if has_played { after_n_in_a_pause() } else { new_player() }
    player.press("{keys}{key}")
    expect not player.screen().contains(offer)
    player.wait(3)
    player.screen()
  })

  expect screens[0] == screens[1]
}

test "a swap that's asked for just before a pause happens after it" {
  var player = playing(2761)
  player.run_to(200)
  player.press("np")
  player.wait(10)
  player.press("p")
  player.wait(1)
  expect player.app.run.group.route.starts_at == 201
}

test "a tape shows a swap as it was seen" {
  var player = playing(2761), seen = List<(Text, Text, Text)>()
  player.run_to(200)
  player.press("n")
  for _ in 0..50 {
    seen.push(player.picture())
    player.wait(1)
  }

  while player.app.mode is :playing { player.app.tick() }
  player.press("r{right.repeat(3)}{left}")
  for picture in seen {
    expect player.picture() == picture
    player.wait(1)
  }

  expect seen[1].2 == "New group"
}
