// The record of a run. A seed and the way that the player was heading at each tick decide all of
// it, so its pictures are made by playing it again.
import ./floor { Heading }
import ./game { Burn, Game }
import ./tunnel { ticks_per_second }

// `headings[i]` led from tick i to the next. The other fields sum up the run so far.
pub type Tape {
  pub readonly seed: Int,
  pub readonly headings: List<Heading> = [],
  pub readonly score: Size = 0,
  pub readonly catches: Size = 0,
  pub readonly burns: List<Burn> = [],
}

pub fn Tape.new(seed: Int) -> Tape { Tape { seed } }

// The tick of its last picture.
pub fn Tape.length(self) -> Size { @headings.size }

pub fn Tape.seconds(self) -> Size { @length() / ticks_per_second }

// Adds the tick that the run has just taken.
pub fn Tape.record(edit self, run: Game) {
  require run.now == @length() + 1

  @headings.push(run.heading)
  @score = run.score
  @catches = run.catches
  if run.last_burn is some(burn) and burn.tick == run.now { @burns.push(burn) }
}

// Turns one of this tape's pictures into the one at this tick. A run can't go backward, so for an
// earlier tick it starts again.
pub fn Tape.wind(self, edit run: Game, tick: Size) {
  require tick <= @length()

  if tick < run.now { run = Game.new(@seed) }
  while run.now < tick {
    run.steer(@headings[run.now])
    run.tick()
  }
}

// The run as it stood at this tick.
pub fn Tape.picture(self, tick: Size) -> Game {
  require tick <= @length()

  var run = Game.new(@seed)
  @wind(edit run, tick)
  run
}

// The tape of a run that's steered this way, or none if the run would end before the last heading.
pub fn Tape.of(seed: Int, headings: [Heading]) -> Tape? {
  var tape = Tape.new(seed), run = Game.new(seed)
  for heading in headings {
    if run.is_over() { return none }
    run.steer(heading)
    run.tick()
    tape.record(run)
  }

  tape
}
