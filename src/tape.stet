// The record of a run. A seed and the player's move at each tick decide all of it, so its pictures
// are made by playing it again.
import ./game { Burn, Game, Move }
import ./tunnel { ticks_per_second }

// `moves[i]` led from tick i to the next. The other fields sum up the run so far.
pub type Tape {
  pub readonly seed: Int,
  pub readonly moves: List<Move> = [],
  pub readonly score: Size = 0,
  pub readonly catches: Size = 0,
  pub readonly burns: List<Burn> = [],
}

// The run that this seed gives when it's played by these moves, a tick for each.
spec fn replayed(seed: Int, moves: [Move]) -> Game? {
  last = moves.last() else return started(seed)
  before = try replayed(seed, moves[..moves.size - 1])
  ticked(before.with_move(last))
}

// These two are only for the claims, which read a call that doesn't return as none.
fn started(seed: Int) -> Game? { Game.new(seed) }

fn ticked(take run: Game) -> Game? {
  if run.is_over() { return none }
  run.tick()
  run
}

// Whether the run is this tape's, in every detail, as it stood at one of its ticks.
pub spec fn Tape.shows(self, run: Game) -> Bool {
  run.now <= @moves.size
    and replayed(@seed, @moves[..run.now]) is some(played)
    and identical(run, played)
}

// The same, but the player may have chosen the next move since that tick.
pub spec fn Tape.leads_to(self, run: Game) -> Bool {
  run.now <= @moves.size
    and replayed(@seed, @moves[..run.now]) is some(played)
    and identical(run, played.with_move(run.next_move()))
}

pub fn Tape.new(seed: Int) -> Tape { Tape { seed } }

// The tick of its last picture.
pub fn Tape.length(self) -> Size { @moves.size }

pub fn Tape.seconds(self) -> Size { @length() / ticks_per_second }

// Moves the tape's run on by a tick, and adds that tick.
pub fn Tape.record_tick(edit self, edit run: Game) {
  require run.now == @length() and not run.is_over()

  claim if (old self).leads_to(old run) { @shows(run) }

  claim @seed == old @seed and @moves == old @moves + [(old run).next_move()]
  claim @score == run.score and @catches == run.catches

  @moves.push(run.next_move())
  run.tick()
  @score = run.score
  @catches = run.catches
  if run.last_burn is some(burn) and burn.tick == run.now { @burns.push(burn) }
}

// Turns one of this tape's pictures into the one at this tick. A run can't go backward, so for an
// earlier tick it starts again.
pub fn Tape.wind(self, edit run: Game, tick: Size) {
  require tick <= @length()
  proved require @shows(run)

  claim run.now == tick and @shows(run)

  if tick < run.now { run = Game.new(@seed) }
  while run.now < tick {
    // Each picture on the way is the tape's too.
    invariant run.now <= tick and @shows(run)

    run.choose(@moves[run.now])
    run.tick()
  }
}

// The run as it stood at this tick.
pub fn Tape.picture(self, tick: Size) -> Game {
  require tick <= @length()

  claim result.now == tick and @shows(result)

  var run = Game.new(@seed)
  @wind(edit run, tick)
  run
}

// The tape of a run that's played this way, or none if the run would end before the last move.
pub fn Tape.of(seed: Int, moves: [Move]) -> Tape? {
  var tape = Tape.new(seed), run = Game.new(seed)
  for move in moves {
    if run.is_over() { return none }
    run.choose(move)
    tape.record_tick(edit run)
  }

  tape
}
