// The record of a run. A seed and the way that the player was heading at each tick decide all of
// it, so its pictures are made by playing it again.
import ./floor { Heading }
import ./game { Burn, Game }
import ./tunnel { ticks_per_second }

// `headings[i]` led from tick i to the next. The other fields sum up the run so far.
pub type Tape {
  pub readonly seed: Int,
  pub readonly headings: List<Heading> = [],
  pub readonly score: Size = 0,
  pub readonly catches: Size = 0,
  pub readonly burns: List<Burn> = [],
}

// The run that this seed gives when it's steered by these headings, a tick for each.
spec fn replayed(seed: Int, headings: [Heading]) -> Game? {
  last = headings.last() else return started(seed)
  before = try replayed(seed, headings[..headings.size - 1])
  ticked(before.steered(last))
}

// These two are only for the claims, which read a call that doesn't return as none.
fn started(seed: Int) -> Game? { Game.new(seed) }

fn ticked(take run: Game) -> Game? {
  if run.is_over() { return none }
  run.tick()
  run
}

// Whether the run is this tape's, in every detail, as it stood at one of its ticks.
pub spec fn Tape.shows(self, run: Game) -> Bool {
  run.now <= @headings.size
    and replayed(@seed, @headings[..run.now]) is some(played)
    and identical(run, played)
}

// The same, but the player may have steered since that tick.
pub spec fn Tape.leads_to(self, run: Game) -> Bool {
  run.now <= @headings.size
    and replayed(@seed, @headings[..run.now]) is some(played)
    and identical(run, played.steered(run.heading))
}

pub fn Tape.new(seed: Int) -> Tape { Tape { seed } }

// The tick of its last picture.
pub fn Tape.length(self) -> Size { @headings.size }

pub fn Tape.seconds(self) -> Size { @length() / ticks_per_second }

// Moves the tape's run on by a tick, and adds that tick.
pub fn Tape.record_tick(edit self, edit run: Game) {
  require run.now == @length() and not run.is_over()

  claim if (old self).leads_to(old run) { @shows(run) }

  claim @seed == old @seed and @headings == old @headings + [run.heading]
  claim @score == run.score and @catches == run.catches

  run.tick()
  @headings.push(run.heading)
  @score = run.score
  @catches = run.catches
  if run.last_burn is some(burn) and burn.tick == run.now { @burns.push(burn) }
}

// Turns one of this tape's pictures into the one at this tick. A run can't go backward, so for an
// earlier tick it starts again.
pub fn Tape.wind(self, edit run: Game, tick: Size) {
  require tick <= @length()
  proved require @shows(run)

  claim run.now == tick and @shows(run)

  if tick < run.now { run = Game.new(@seed) }
  while run.now < tick {
    invariant run.now <= tick and @shows(run)

    run.steer(@headings[run.now])
    run.tick()
  }
}

// The run as it stood at this tick.
pub fn Tape.picture(self, tick: Size) -> Game {
  require tick <= @length()

  claim result.now == tick and @shows(result)

  var run = Game.new(@seed)
  @wind(edit run, tick)
  run
}

// The tape of a run that's steered this way, or none if the run would end before the last heading.
pub fn Tape.of(seed: Int, headings: [Heading]) -> Tape? {
  var tape = Tape.new(seed), run = Game.new(seed)
  for heading in headings {
    if run.is_over() { return none }
    run.steer(heading)
    tape.record_tick(edit run)
  }

  tape
}
