// A player for tests, who goes toward the first ring that has no check mark, and never dodges.
import ./app { App }
import ./floor { Heading, Spot }
import ./game { Game }
import ./hints

pub fn toward(from: Spot, goal: Spot) -> Heading {
  dx = goal.x - from.x
  dy = goal.y - from.y
  if dx.abs() > 1 {
    return if dx < 0 { :left } else { :right }
  }

  if dy.abs() > 1 {
    return if dy < 0 { :up } else { :down }
  }

  :still
}

pub fn toward_next_ring(run: Game) -> Heading {
  target = run.group.targets.get(hints.visited_count(run.group, run.trail)) else return :still
  toward(run.trail.figure(0), target.spot)
}

// The walker plays a bare run, or one in an App, which also records it.
pub trait Playable {
  current_run(self) -> read Game
  play_tick(edit self, heading: Heading)
}

pub Game is Playable {
  fn current_run(self) -> read Game { self }

  fn play_tick(edit self, heading: Heading) {
    @steer(heading)
    @tick()
  }
}

pub App is Playable {
  fn current_run(self) -> read Game { @run }

  fn play_tick(edit self, heading: Heading) {
    @steer(heading)
    @tick()
  }
}

// Plays until the run ends, or `is_done` says to stop.
pub fn walk_until<T: Playable>(edit played: T, is_done: fn(Game) -> Bool) {
  while not played.current_run().is_over() and not is_done(played.current_run()) {
    played.play_tick(toward_next_ring(played.current_run()))
  }
}

pub fn walk_to<T: Playable>(edit played: T, tick: Int) {
  walk_until(edit played, run => run.now >= tick)
}

pub fn walk_to_end<T: Playable>(edit played: T) { walk_until(edit played, _ => false) }
