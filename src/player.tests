// A player for tests of the view, who presses keys, waits for ticks and reads the screen.
import extra/term_ui as ui
import extra/tui { Color }
import ./app { App }
import ./floor { Heading }
import ./game { Game }
import ./playback { Playback }
import ./practice { Practice }
import ./ring_walker
import ./view

// A Session runs the view with no terminal.
pub type Player { pub app: App, pub session: ui.Session }

pub fn new_player(seed: Int = 1, size: (Int, Int) = (80, 24)) -> Player {
  Player { app: App.new(seed), session: ui.Session.new(size) }
}

pub fn playing(seed: Int = 1) -> Player {
  var player = new_player(seed)
  player.press("\r")
  player
}

// Watches the ring walker's run with this seed, paused at its start.
pub fn watching(seed: Int) -> Player {
  var player = playing(seed)
  ring_walker.walk_to_end(edit player.app)
  player.press("rp")
  player
}

// Has the ring walker play three runs, and is at the third's game-over screen.
pub fn with_three_tapes() -> Player {
  var player = new_player(0)
  for _ in 0..3 {
    player.press("\r")
    ring_walker.walk_to_end(edit player.app)
  }

  player
}

// ---- Playing

pub table key_for(heading: Heading) -> Str {
  :up    => "\x1b[A"
  :down  => "\x1b[B"
  :right => "\x1b[C"
  :left  => "\x1b[D"
  :still => " "
}

pub const left = key_for(:left)
pub const right = key_for(:right)

pub table Button | keys: Str {
  up             | "\x1b[A"
  down           | "s"
  left           | "H"
  right          | "\x1b[C"
  space          | " "
  pause          | "p"
  escape         | "\x1b"
  enter          | "\r"
  swap           | "n"
  other          | "x"
}

pub fn Player.press(edit self, keys: Str) {
  @session.send_keys(keys)
  _ = @screen()
}

pub fn Player.wait(edit self, ticks: Int) {
  for _ in 0..ticks {
    @session.advance(50ms)
    _ = @screen()
  }
}

pub fn Player.run_to(edit self, tick: Int) {
  while @app.run.now < tick { @app.tick() }
}

// Steers as the ring walker until this many groups have been caught, and then stands still.
pub fn Player.catch_groups(edit self, groups: Int) {
  ring_walker.walk_until(edit @app, run => run.catches >= groups)
  @press(" ")
}

// Starts a run, follows this many groups' routes, and stands still until it ends. Returns the line
// of the closing notice that has the score.
pub fn Player.score_line_after(edit self, groups: Int) -> Text {
  @press("\r")
  while @app.mode is :playing {
    route = @app.run.group.route.heading_at(@app.run.now)
    @app.steer(if @app.run.catches < groups { route else :still } else { :still })
    @app.tick()
  }

  @box_line("Score")
}

// Practices until it ends, and returns the first burn. The run-up has to be over.
pub fn Player.finish_practice(edit self, steer: fn(Game) -> Heading?) -> game.Burn? {
  var first: game.Burn? = none
  while not @practice().run.is_over() {
    run = @practice().run
    if steer(run) is some(heading) and heading != run.heading { @press(key_for(heading)) }
    @app.review.tick()
    if first is none { first = @practice().run.last_burn }
  }

  first
}

// ---- Looking

fn Player.frame(edit self) -> tui.Frame {
  edit state = @app
  @session.render((edit provider) => with ui.View = edit provider { view.show(edit state) })
}

pub fn Player.screen(edit self) -> Text { @frame().text() }

pub fn Player.line(edit self, row: Int) -> Text { "{@screen().split('\n').get(row) else ""}" }

// Rows and columns count from 1.
pub fn Player.cell(edit self, row: Int, column: Int) -> (Char, Color) {
  cells = @frame()
    .runs()[row - 1]
    .flat_map(part => { part.text.char_list().map(char => (char, part.style.color)) })

  cells[column - 1]
}

// The line of the box that begins with this word.
pub fn Player.box_line(edit self, word: Str) -> Text {
  lines =
    @screen().lines().filter_map(line => line.split_text("│").get(1).map(text => "{text.trim()}"))
  lines.first_where(line => line.starts_with(word)) else panic("the box has no {word}")
}

// What a tape has to show again: the lives, score and multiplier, the field, and any news.
pub fn Player.picture(edit self) -> (Text, Text, Text) {
  lines = @screen().split('\n').map(line => "{line}")
  status = lines[0].cut_text("   Best").0.cut_text("   Tape").0
  news = lines[23].cut_text("arrows steer").0.cut_text("p p").0
  (status.trim(), lines[1..23].join("\n"), news.trim())
}

// The words of each row of the list.
pub fn list_rows(screen: Str) -> List<Text> {
  lines = screen.lines().map(line => line.words().map(word => "{word}").join(" "))
  lines.filter(line => line.trim_prefix("▸ ").get(0) is some('1'..='9'))
}

// The picture that the tape is showing.
pub fn Player.watched(self) -> Playback {
  some(:watching(playback)) = @app.review.top() else panic("no tape is being watched")
  playback
}

pub fn Player.practice(self) -> Practice {
  some(:practicing(practice)) = @app.review.top() else panic("this isn't practice")
  practice
}

pub fn Player.kept(self) -> List<(Int, Int)> {
  @app.library.shelf.entries.map(entry => (Int(entry.tape.score), entry.tape.seed))
}
