// Every group can be won in the running game. These functions play as a person could, by `steer`
// and `tick` alone. The program never calls them: they're here for their claims.
import ./game { Burn, Game }
import ./route { Route }
import ./floor { Spot }
import ./tunnel { max_depth, seconds }

// Since the route began, the player has been on it at every tick.
spec fn has_kept_to(route: Route, path: [Spot]) -> Bool {
  route.starts_at < path.size <= route.starts_at + route.spots.size
    and every tick in route.starts_at..path.size {
      path[tick] == route.spots[tick - route.starts_at]
    }
}

// No step that the player has taken leads any figure into a spark that's on the display.
spec fn is_out_of_danger(run: Game) -> Bool {
  every spark in run.sparks {
    every tick, spot in run.trail.path {
      every depth in 0..=max_depth { not spark.burns(depth, spot, tick + seconds(depth)) }
    }
  }
}

// Steers along the route of a group that has just appeared, and returns the burns on the way.
pub fn play_route(edit run: Game) -> List<Burn> {
  require run.now == run.group.route.starts_at and not run.is_over()

  // **The route scores,** by its last step, and the run goes on, whatever the player did before.
  claim run.now <= (old run).group.route.ends_at()
  claim run.lives > 0 and run.score >= old run.score + 100 and run.now == run.group.route.starts_at

  // **The route is safe.** A life is lost only by a copy that's replaying a step from before it.
  claim run.lives == old run.lives - result.size
  claim every burn in result { burn.tick - seconds(burn.depth) < old run.now }
  claim if is_out_of_danger(old run) { result.is_empty() and is_out_of_danger(run) }

  group = run.group
  score = run.score
  var burns = List<Burn>()
  for done, heading in group.route.headings {
    invariant run.group == group and run.score == score and run.now == group.route.starts_at + done
    invariant has_kept_to(group.route, run.trail.path)
    invariant done < group.route.headings.size and run.lives > 0
    invariant every burn in burns { burn.tick - seconds(burn.depth) < old run.now }
    invariant if is_out_of_danger(old run) { burns.is_empty() and is_out_of_danger(run) }

    lives = run.lives
    run.steer(heading)
    run.tick()
    if run.lives < lives and run.last_burn is some(burn) { burns.push(burn) }
    if run.score > score or run.is_over() { break }
  }

  burns
}

// Starts a run, and follows the route of each of its first groups.
pub fn play_perfectly(seed: Int, groups: Size) -> Game {
  // **No run is lost by bad luck.** However long it goes on, a player can score every group and
  // keep every life.
  claim result.lives == 5 and result.score >= 100 * groups

  var run = Game.new(seed)
  for done in 0..groups {
    invariant run.lives == 5 and run.score >= 100 * done

    // Each route is joined at its start, with no burn still to come from an earlier step.
    invariant run.now == run.group.route.starts_at and is_out_of_danger(run)

    _ = play_route(edit run)
  }

  run
}

// **Standing still never scores,** once every copy has caught up with the player.
pub proof fn standing_still_never_scores(run: Game) {
  require every depth in 0..=run.deepest() { run.trail.figure(depth) == run.trail.figure(0) }

  claim not run.group.is_caught(run.trail)
}
