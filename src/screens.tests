import extra/tui
import /test/sample_tapes { with_catches }
import ./floor
import ./hints
import ./player { key_for, new_player, playing, right }
import ./ring_walker

// ---- Fitting the terminal

test "every screen draws on a terminal of any size" {
  columns = each(0, 1, 7, 300)
  rows = each(0, 1, 3, 90)
  var player = new_player(size: (columns, rows))
  for key in ["", "\r", "p"] {
    player.press(key)
    expect player.screen().lines().all(line => line.char_count() <= columns)
  }
}

test "the list, a tape and practice draw on a terminal of any size" {
  columns = each(0, 1, 7, 300)
  rows = each(0, 1, 3, 90)
  var player = new_player(size: (columns, rows))
  player.press("\r")
  ring_walker.walk_to_end(edit player.app)
  for keys in ["t", "\r", "\r", "p"] {
    player.press(keys)
    expect player.screen().lines().all(line => line.char_count() <= columns)
  }
}

test "the title's instructions fit in 80 columns" {
  var player = new_player()
  expect instructions.all(((_, _, words)) => player.screen().contains(words))
}

test "nothing covers or cuts off the field during play, even with every frame open" {
  (columns, rows) = each((80, 24), (141, 43))
  var player = new_player(size: (columns, rows))
  player.press("\r")
  while player.app.run.now < 3000 {
    player.app.steer(player.app.run.group.route.heading_at(player.app.run.now) else :still)
    player.app.tick()
  }

  var field = tui.Frame.new((columns, rows - 2))
  scene.draw(edit field, player.app.run)
  expect player.screen().lines()[1..rows - 1].join("\n") == field.text()
  expect player.screen().contains("Frames ■ ■ ■ ■ ■ ■")
}

test "a tape's keys fit beside the longest news, and an hour's score beside its time" {
  var player = playing(2)
  ring_walker.walk_to_end(edit player.app)
  player.press("r{"b".repeat(5)}")
  player.wait(59)
  expect player.line(23).ends_with("p pause  ←→ 5 s  b burn  enter take over")
  player.wait(1)
  expect player.line(23).starts_with("A spark burned your copy from 1 s ago!  ")

  player.app.review.watch(Frozen.of(with_catches(444)))
  player.press("p")
  for _ in 0..720 { player.session.send_keys(right) }
  expect not player.screen().contains("…")
    and player.line(0).ends_with("Paused    esc back  q quit")
  player.press("\r")
  expect player.line(0).trim().starts_with("Practice")
    and player.line(0).trim().ends_with("■ ■ ■ ■ ■ ■")
}

// ---- The field

test "a spark is on the screen from the tick that it appears" {
  var player = playing()
  expect not player.screen().contains("▾")
  while player.app.run.sparks.is_empty() { player.wait(1) }
  expect player.screen().contains("▾")
  player.wait(61)
  expect player.screen().contains("✶")
}

test "the rings are numbered, and one that has been visited is ticked" {
  var player = playing(4)
  field = player.screen().lines()[1..].join("\n")
  expect field.contains("1") and field.contains("2") and not field.contains("✓")
  route = copy player.app.run.group.route
  for heading in route.headings[..route.headings.size - 25] {
    player.press(key_for(heading))
    player.wait(1)
  }

  expect player.screen().contains("✓")
}

test "a ring's check mark shows while the player stands on it" {
  var player = playing(4)
  while player.app.run.trail.figure(0) != player.app.run.group.targets[0].spot {
    run = copy player.app.run
    player.press(key_for(run.group.route.headings[run.now]))
    player.wait(1)
  }

  expect player.screen().contains("✓")
}

test "a cross is drawn when a spark is coming for a copy" {
  var player = playing()
  while hints.crosses(player.app.run.sparks, floor.middle, player.app.run.now).is_empty() {
    player.wait(1)
  }

  player.wait(60)
  expect player.screen().contains("✕")
}

test "a cross is shown beside the hanging spark that has its cell" {
  var player = playing(6)
  player.press(key_for(:up))
  for tick in 2355..=2373 {
    player.run_to(tick)
    expect player.cell(2, 41).0 is '▾' | '▼'
    expect player.cell(2, 40)
      == ('✕', if tick <= 2368 { palette.faint(1) } else { palette.bright(1) })
  }

  player.run_to(2374)
  expect player.cell(3, 41) == ('✕', palette.bright(1)) and player.cell(2, 40).0 != '✕'
  player.run_to(2395)
  expect player.app.run.last_burn == game.Burn { depth: 1, tick: 2395 }
  while player.app.mode is :playing { player.app.tick() }
  expect player.app.run.now == 3615
}

test "a cross is shown beside the falling spark that has its cell" {
  var player = playing(1114)
  ring_walker.walk_to(edit player.app, 577)
  expect player.cell(6, 49).0 == '✶' and player.cell(6, 48) == ('✕', palette.bright(1))
  ring_walker.walk_to(edit player.app, 582)
  expect player.cell(7, 49) == ('✕', palette.bright(1))
  ring_walker.walk_to_end(edit player.app)
  expect player.app.run.now == 911 and player.app.run.score == 7000
}

// ---- The game-over box

test "a tie isn't called the best yet" {
  var player = new_player(1)
  expect player.score_line_after(1) == "Score 100, your best yet"
  expect player.score_line_after(1) == "Score 100"
}

test "a worse run isn't called the best yet" {
  var player = new_player(1)
  expect player.score_line_after(2) == "Score 300, your best yet"
  expect player.score_line_after(1) == "Score 100"
  expect player.screen().lines()[0].contains("Best 300")
}

test "beating only the run before isn't the best yet" {
  var player = new_player(1)
  lines = [player.score_line_after(2), player.score_line_after(0), player.score_line_after(1)]
  expect lines == ["Score 300, your best yet", "Score 0", "Score 100"]
}

type Catches = Int where 0 <= it <= 2

test "a run is the best yet only if it scores, and beats every earlier run" (runs: [Catches; 4]) {
  var player = new_player(1), earlier = List<Int>()
  for groups in runs {
    line = player.score_line_after(groups)
    score = player.app.run.score
    is_best = score > 0 and earlier.all(other => other < score)
    expect line == "Score {score}{if is_best { ", your best yet" } else { "" }}"
    earlier.push(score)
    expect player.screen().lines()[0].contains("Best {earlier.max() else 0} ")
  }
}

test "only the ten best runs are kept, and any can be watched when it ends" {
  var player = new_player(1)
  for groups in [1, 1, 1, 2, 1, 1, 1, 1, 1, 1] { _ = player.score_line_after(groups) }
  hundreds = [1, 2, 3, 5, 6, 7, 8, 9, 10].map(seed => (100, seed))
  expect player.kept() == [(300, 4)] + hundreds and player.box_line("Seed") == "Seed 10, rank 10"

  expect player.score_line_after(1) == "Score 100" and player.box_line("Seed") == "Seed 11"
  player.press("r")
  expect player.watched().tape.seed == 11 and player.kept() == [(300, 4)] + hundreds
  player.press("\x1b")

  expect player.score_line_after(2) == "Score 300" and player.box_line("Seed") == "Seed 12, rank 2"
  expect player.kept() == [(300, 4), (300, 12)] + hundreds[..8]
}

test "a run that scores nothing is never kept" {
  var player = new_player(1)
  expect player.score_line_after(0) == "Score 0" and player.box_line("Seed") == "Seed 1"
  expect player.kept().is_empty()
}

test "the box has room for the longest seed and rank" {
  var player = new_player(Int.max_value() - 8)
  for _ in 0..10 { _ = player.score_line_after(1) }
  expect player.box_line("Seed") == "Seed -9223372036854775808, rank 10"
}
