// What surrounds a run: the title screen, pausing, and playing again.
import ./floor { Heading }
import ./game { Game }
import ./library { Library }
import ./review { Review }
import ./tape { Tape }
import ./tunnel { ticks_per_second }

pub type Mode = title | playing | paused | over

// On the title screen, `run` is a demonstration that plays itself, and isn't on `tape`.
pub type App {
  pub readonly mode: Mode = :title,
  pub readonly run: Game = Game.new(demo_seed),
  pub readonly tape: Tape = Tape.new(demo_seed),
  // Where the run stood among the tapes when it ended, if it was kept.
  pub readonly rank: Size? = none,
  pub readonly library: Library,
  pub review: Review = Review.new(),
  next_seed: Int,
}
  claim (@mode is :over) == (@run.lives == 0)
  // **The tape is the run,** up to the present tick.
  claim if @mode is not :title { @run.now == @tape.moves.size and @tape.leads_to(@run) }

const demo_seed = 4

// It starts again before it gets too busy to learn from.
const demo_length = 100 * ticks_per_second

pub fn App.new(seed: Int, take folder: Path? = none) -> App {
  App { next_seed: seed, library: Library.new(folder) }
}

// The list's top score, or the latest run's if that's higher.
pub fn App.best_score(self) -> Size {
  claim every kept in @library.shelf.entries { result >= kept.tape.score }
  claim if @mode is not :title { result >= @run.score }

  max(@library.shelf.best_score(), if @mode is :title { 0 } else { @run.score })
}

// Lists the tapes that are in the folder now, which the player or another game may have changed.
pub fn App.refresh_tapes(edit self) { @library.refresh() }

fn App.keep_run(edit self) { @rank = @library.keep(@tape) }

pub fn App.open_list(edit self) {
  @refresh_tapes()
  @review.open_list(@library.shelf.entries.size)
}

// Saves what there is to save, as the program ends. A run that's under way ends here.
pub fn App.leave(edit self) {
  if @mode is :playing | :paused { @keep_run() }
  @library.close()
}

pub fn App.start_run(edit self) {
  claim @mode is :playing and @run.now == 0 and @run.lives == 5 and @run.score == 0

  @refresh_tapes()
  @rank = none
  @run = Game.new(@next_seed)
  @tape = Tape.new(@next_seed)
  @next_seed = @next_seed +% 1
  @mode = :playing
}

pub fn App.toggle_pause(edit self) {
  claim identical(@run, old @run)

  match @mode {
    :playing => @mode = :paused
    :paused => @mode = :playing
    :title | :over => {}
  }
}

pub fn App.steer(edit self, heading: Heading) {
  claim @run.trail.path == old @run.trail.path
  claim if @mode is :playing { @run.heading == heading } else { identical(self, old self) }

  if @mode is :playing { @run.steer(heading) }
}

pub fn App.can_swap(self) -> Bool { @mode is :playing and @run.can_swap() }

pub fn App.ask_for_swap(edit self) {
  claim if @mode is :playing and (old @run).can_swap() {
    @run.wants_swap
  } else {
    identical(self, old self)
  }

  if @can_swap() { @run.ask_for_swap() }
}

// Whether nothing differs but the screens for reviewing: not the tapes, Best, or the next seed.
pub spec fn App.has_only_reviewed(self, before: App) -> Bool {
  identical(self, App { ..before, review: @review })
}

pub fn App.is_moving(self) -> Bool { @mode is :title | :playing }

pub fn App.tick(edit self) {
  // During play, the run takes the one step that the player steered, so no step is skipped or
  // taken back. During a pause, and after the end, nothing changes.
  claim if old @mode is :playing {
    @run.trail.path
      == old @run.trail.path + [old @run.trail.path[old @run.now].step(old @run.heading)]
  }

  // The tape gains this tick, exactly as it's shown, and keeps the earlier ones.
  claim if old @mode is :playing {
    @tape.shows(@run)
      and @tape.score == @run.score
      and @tape.seed == old @tape.seed
      and @tape.moves == old @tape.moves + [(old @run).next_move()]
  }

  claim if old @mode is :paused | :over { identical(self, old self) }

  match @mode {
    :title => {
      @run.steer_along_route()
      @run.tick()
      if @run.now >= demo_length or @run.is_over() { @run = Game.new(demo_seed) }
    }
    :playing => {
      @tape.record_tick(edit @run)
      if @run.is_over() {
        @mode = :over
        @keep_run()
      }
    }
    :paused | :over => {}
  }
}
