// A Session runs the view with no terminal.
type Player { run: Game = Game.new(1), session: ui.Session = ui.Session.new((80, 24)) }

fn Player.screen(edit self) -> Text {
  edit run = @run
  @session.render((edit provider) => with ui.View = edit provider { show(edit run) }).text()
}

fn Player.press(edit self, keys: Str) {
  @session.send_keys(keys)
  _ = @screen()
}

fn Player.wait(edit self, ticks: Int) {
  for _ in 0..ticks {
    @session.advance(game.tick_time)
    _ = @screen()
  }
}

test "the figure keeps walking until Space stops it" {
  var player = Player {}
  before = player.screen()
  player.press("\x1b[C")
  player.wait(5)
  player.press("\x1b[A")
  player.wait(2)
  player.press(" ")
  player.wait(3)
  expect player.run.trail.figure(0) == floor.Spot { x: 5, y: -2 }
  expect player.screen() != before
}

test "it draws on a terminal of any size" {
  columns = each(0, 1, 7, 300)
  rows = each(0, 1, 3, 90)
  var player = Player { session: ui.Session.new((columns, rows)) }
  expect player.screen().lines().all(line => line.char_count() <= columns)
}

test "a spark is on the screen from the tick that it appears" {
  var player = Player {}
  expect not player.screen().contains("▾")
  while player.run.sparks.is_empty() { player.wait(1) }
  expect player.screen().contains("▾")
  player.wait(61)
  expect player.screen().contains("✶")
}

table key_for(heading: Heading) -> Str {
  :up    => "\x1b[A"
  :down  => "\x1b[B"
  :right => "\x1b[C"
  :left  => "\x1b[D"
  :still => " "
}

test "typing a group's route scores it" {
  var player = Player {}
  expect player.screen().contains("♥♥♥♥♥   Score 0  ×1   Frames ■ ■")
  expect player.screen().contains("◆")
  route = copy player.run.group.route
  for heading in route.headings {
    player.press(key_for(heading))
    player.wait(1)
  }

  expect player.screen().contains("♥♥♥♥♥   Score 100  ×2")
  expect player.screen().contains("2 together!  +100")
}

test "the rings are numbered, and one that has been visited is ticked" {
  var player = Player { run: Game.new(4) }
  field = player.screen().lines()[1..].join("\n")
  expect field.contains("1") and field.contains("2") and not field.contains("✓")
  route = copy player.run.group.route
  for heading in route.headings[..route.headings.size - 25] {
    player.press(key_for(heading))
    player.wait(1)
  }

  expect player.screen().contains("✓")
}

test "a shadow is drawn when a spark is coming for a copy" {
  var player = Player {}
  while hints.shadows(player.run.sparks, floor.middle, player.run.now).is_empty() { player.wait(1) }
  player.wait(60)
  expect player.screen().contains("✕")
}

test "a burn is reported, with whose it was" {
  var run = Game.new(1)
  while run.last_burn is none { run.tick() }
  var player = Player { run }
  expect player.screen().contains("♥♥♥♥·") and player.screen().contains("A spark burned you")
}

test "a new frame is announced, and then counted" {
  var run = Game.new(1)
  while run.now < 690 {
    run.steer(run.group.route.heading_at(run.now) else panic("the route ended with no catch"))
    run.tick()
  }

  var player = Player { run }
  expect player.screen().contains("A deeper frame opens in 1")
  expect not player.screen().contains("■ ■ ■")
  player.wait(10)
  expect player.screen().contains("■ ■ ■")
}
