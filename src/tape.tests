import ./floor { Heading }
import ./ring_walker

// Plays a run for at most this many ticks. Returns its tape, and the run as it was at each tick.
pub fn played(seed: Int, ticks: Int, steer: fn(Game) -> Heading) -> (Tape, List<Game>) {
  played_by(seed, ticks, run => Move { heading: steer(run) })
}

fn played_by(seed: Int, ticks: Int, decide: fn(Game) -> Move) -> (Tape, List<Game>) {
  var run = Game.new(seed), tape = Tape.new(seed), seen: List<Game> = [run]
  while run.now < ticks and not run.is_over() {
    run.choose(decide(run))
    tape.record_tick(edit run)
    seen.push(run)
  }

  (tape, seen)
}

pub fn ring_walk(seed: Int) -> Tape {
  played(seed, 6000, run => ring_walker.toward_next_ring(run)).0
}

test "a tape sums up its run" {
  tape = ring_walk(2)
  expect (tape.score, tape.catches, tape.seconds(), tape.seed) == (27_000, 18, 78, 2)
  expect tape.burns.map(burn => (Int(burn.tick), Int(burn.depth)))
    == [(274, 0), (1024, 0), (1376, 2), (1511, 0), (1570, 1)]
}

test "a life that was saved isn't one of a tape's burns" {
  tape = ring_walk(65)
  expect tape.picture(1119).life_saved_at == 1119 and tape.burns.all(burn => burn.tick != 1119)
}

test "a tape gives back every tick of its run" {
  (tape, seen) = played(each(0, 2, 65), 6000, run => ring_walker.toward_next_ring(run))
  var run = tape.picture(0)
  for tick, picture in seen {
    tape.wind(edit run, tick)
    expect game.are_alike(run, picture)
  }
}

// The turns are slow enough to run into walls, where the heading matters but the spot is the same.
test "a tape gives back any run, in any order" (seed: Int, turns: [Heading; 8], stops: [u16; 4]) {
  (tape, seen) = played(seed, 400, run => turns[run.now / 50])
  var run = tape.picture(0)
  for stop in stops {
    tick = Int(stop) % seen.size
    tape.wind(edit run, tick)
    expect game.are_alike(run, seen[tick])
  }
}

// Seed 1's run. The player stands still, pressing N all the while, until it has swapped twice, and
// then follows the new group's route.
pub fn with_swaps() -> (Tape, List<Game>) {
  played_by(1, 520, run => if run.now < 402 {
    Move { heading: :still, wants_swap: true }
  } else {
    Move { heading: run.group.route.heading_at(run.now) else :still }
  })
}

test "a tape has the swaps that were allowed, and gives back every tick around them" {
  (tape, seen) = with_swaps()
  expect tape.moves.count(move => move.wants_swap) == 2 and tape.score > 0
  expect tape.moves[200].wants_swap and tape.moves[401].wants_swap
  var run = tape.picture(0)
  for tick, picture in reverse seen {
    tape.wind(edit run, tick)
    expect game.are_alike(run, picture)
  }
}
