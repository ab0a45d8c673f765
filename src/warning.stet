// No copy is burned without a second's warning. As in winning.stet, the program never calls this:
// it plays as a person could, and is here for its claim.
import ./floor { Spot }
import ./game { Burn, Game, Move }
import ./hints { could_reach }
import ./tunnel { seconds }

// If the burn was on a step in the second after this moment, then the spark that did it was on
// the display at that moment and could reach the player, so `scene.draw` showed its cross.
spec fn was_foretold(burn: Burn, moment: Game, path: [Spot]) -> Bool {
  step = burn.tick - seconds(burn.depth)
  if moment.now < step <= moment.now + seconds(1) {
    any spark in moment.sparks {
      step < path.size
        and spark.burns(burn.depth, path[step], burn.tick)
        and could_reach(spark, burn.depth, moment.trail.path[moment.now], moment.now)
    }
  } else {
    true
  }
}

// Plays on from any moment of a run, with one move for each tick, and returns the burns.
pub fn play_on(edit run: Game, moves: [Move]) -> List<Burn> {
  claim run.lives == 0 or run.now == old run.now + moves.size
  claim run.lives == old run.lives - result.size

  // **Crosses warn in time,** however the player runs or swaps.
  claim every burn in result { was_foretold(burn, old run, run.trail.path) }

  var burns = List<Burn>()
  for done, move in moves {
    invariant run.now == old run.now + done and run.lives == old run.lives - burns.size
    invariant every tick in old run.now..=run.now {
      (old run).trail.path[old run.now].steps_to(run.trail.path[tick]) <= tick - old run.now
    }

    invariant every spark in run.sparks {
      (old run).sparks.has(spark) or spark.appeared_at > old run.now
    }

    invariant every burn in burns { was_foretold(burn, old run, run.trail.path) }

    if run.is_over() { break }
    lives = run.lives
    run.choose(move)
    run.tick()
    if run.lives < lives and run.last_burn is some(burn) { burns.push(burn) }
  }

  burns
}

test "playing on returns each burn, and stops with the last life" {
  var run = Game.new(0)
  burns = play_on(edit run, List.filled(6000, Move { heading: :still }))
  expect burns.size == 5 and run.is_over() and burns.last() == run.last_burn
}
