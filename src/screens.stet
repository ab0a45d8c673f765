// What each of the five screens shows.
import extra/term_ui as ui
import extra/tui { Color, Run }
import ./app { App }
import ./game { Game }
import ./lettering { colored, on_black, plain }
import ./library { Library }
import ./news
import ./palette
import ./playback { Playback }
import ./practice { Practice }
import ./scene
import ./tunnel { ticks_per_second }

pub fn draw(state: App) {
  ui.column(height: :fill, style: on_black(palette.bright(0)), () => {
    match state.review.top() {
      none => if state.mode is :title { title_screen(state.run) } else { play_screen(state) }
      some(:list(chosen)) => list_screen(state.library, chosen)
      some(:watching(playback)) => tape_screen(playback)
      some(:practicing(practice)) => practice_screen(practice, state.best_score())
    }
  })
}

fn title_screen(demo: Game) {
  var title = List<Run>()
  for depth, word in ["M E", "A N D", "M Y", "F E E D B A C K"] {
    title.push(colored("  {word}  ", palette.bright(depth)))
  }

  centered(title)
  ui.canvas((edit frame) => scene.draw(edit frame, demo))
  for (symbol, color, words) in instructions {
    centered([colored("{symbol} ", color), plain(words.pad_end(74))])
  }

  centered([
    colored(
      "enter play   arrows steer   space stop   p pause   t tapes   q quit",
      palette.bright(4),
    ),
  ])
}

const instructions: List<(Text, Color, Text)> = [
  ("☺", palette.bright(0), "You're in white. Each copy repeats your moves a second later."),
  ("◆", palette.bright(2), "Score by having your copies touch all of their diamonds at once."),
  ("1", palette.bright(1), "To line them up, go to each ring in order and wait for its ✓."),
  ("✶", palette.fire, "Sparks hang, and then fall. They burn you and your copies alike."),
  (
    "✕",
    palette.bright(3),
    "Keep off the crosses: a copy that follows you there will meet a spark.",
  ),
]

fn play_screen(state: App) {
  centered(status(state.run, state.best_score()))
  ui.canvas((edit frame) => scene.draw(edit frame, state.run))
  centered([news.headline(state.run, keys: "{playing_keys(state.can_swap())}   q quit")])
  if state.mode is :paused { notice("Paused", ["p carry on   q quit"]) }
  if state.mode is :over {
    keys: List<Text> = ["", "enter play again   q quit", "r watch this run   t tapes"]
    notice("Game over", summary(state.run, state.tape.seed, state.rank) + keys)
  }
}

fn list_screen(library: Library, chosen: Size) {
  ui.spacer()
  centered([colored("T A P E S", palette.bright(1))])
  centered([])
  if library.shelf.entries.is_empty() {
    centered([plain("No tapes yet")])
  } else {
    centered([
      colored("  " + list_row(["Rank", "Score", "Groups", "Seconds", "Seed"]), palette.bright(1)),
    ])
  }

  for index, entry in library.shelf.entries {
    tape = entry.tape
    row = list_row([
      "{index + 1}",
      tape.score.with_commas(),
      "{tape.catches}",
      "{tape.seconds()}",
      "{tape.seed}",
    ])
    centered([
      if index == chosen { colored("▸ {row}", palette.bright(2)) } else { plain("  {row}") },
    ])
  }

  if library.trouble() is some(line) {
    centered([])
    ui.label(line, style: on_black(palette.fire), align: :center)
  }

  ui.spacer()
  centered([colored("↑↓ choose   enter watch   esc back   q quit", palette.bright(4))])
}

// The last column is wide enough for any seed.
const column_widths = [4, 16, 9, 10, 23]

fn list_row(cells: [Text; 5]) -> Text {
  List.filled_by(5, i => cells[i].pad_start(column_widths[i])).join("")
}

// The keys share the top and bottom lines, so that the field is as large as it was in the run.
fn tape_screen(playback: Playback) {
  run = playback.run
  time = "   Tape {clock_time(run.now)} / {clock_time(playback.tape.length())}"
  state = if playback.is_paused { "   Paused" } else { "" }
  line_with_keys(lives_and_score(run) + [plain(time + state)], "esc back  q quit")
  ui.canvas((edit frame) => scene.draw(edit frame, run))
  pause = if playback.is_paused { "play" } else { "pause" }
  line_with_keys([news.headline(run)], "p {pause}  ←→ 5 s  b burn  enter take over")
}

fn practice_screen(practice: Practice, best_score: Size) {
  run = practice.run
  centered([colored("Practice  ", palette.bright(4))] + status(run, best_score))
  ui.canvas((edit frame) => scene.draw(edit frame, run))
  count = if practice.count() is some(number) { "Your turn in {number}   " } else { "" }
  centered([
    colored(count, palette.bright(4)),
    news.headline(run, keys: "{playing_keys(practice.can_swap())}   r tape   q quit"),
  ])

  if practice.is_paused { notice("Paused", ["p carry on   r tape   q quit"]) }
  if run.is_over() {
    keys: List<Text> = ["", "enter try again   q quit", "r back to the tape   t tapes"]
    notice("Game over", summary(run, practice.tape.seed, rank: none) + keys)
  }
}

fn clock_time(tick: Size) -> Text {
  seconds = tick / ticks_per_second
  "{seconds / 60}:{(seconds % 60).zero_pad(2)}"
}

fn line_with_keys(parts: [Run], keys: Str) {
  ui.row(() => {
    ui.styled_text(parts, wraps: false, width: :fill)
    ui.label(keys, style: on_black(palette.bright(4)))
  })
}

// A tie ranks below the earlier run, so only a run that beats every other has rank 1.
fn summary(run: Game, seed: Int, rank: Size?) -> List<Text> {
  [
    "Score {run.score.with_commas()}{if rank == 1 { ", your best yet" } else { "" }}",
    "{run.catches.with_noun("group", "groups")} in {run.now / ticks_per_second} seconds",
    if rank is some(place) { "Seed {seed}, rank {place}" } else { "Seed {seed}" },
  ]
}

fn notice(title: Str, lines: [Text]) {
  // A long seed widens the box, whose border and padding take four columns.
  width = max(lines.map(line => line.char_count() + 4).max() else 0, 36)
  ui.dialog("notice", title, width: :fixed(width), () => {
    for line in lines { ui.label(line, align: :center) }
  })
}

fn lives_and_score(run: Game) -> List<Run> {
  lives = "♥".repeat(run.lives) + "·".repeat(game.starting_lives - run.lives)
  [colored(lives, palette.ember), plain("   Score {run.score.with_commas()}  ×{run.multiplier()}")]
}

fn status(run: Game, best_score: Size) -> List<Run> {
  var parts = lives_and_score(run)
  parts.push(plain("   Best {best_score.with_commas()}   Frames"))
  for depth in 1..=run.deepest() { parts.push(colored(" ■", palette.bright(depth))) }
  parts
}

fn playing_keys(can_swap: Bool) -> Text {
  "arrows steer   space stop   {if can_swap { "n new group   " } else { "" }}p pause"
}

fn centered(parts: [Run]) { ui.styled_text(parts, wraps: false, align: :center) }
