// What the line under the field says.
import extra/tui { Run }
import ./game { Game }
import ./hints
import ./lettering { colored, plain }
import ./palette
import ./scene
import ./tunnel { Depth, ticks_per_second }

const news_time = 2 * ticks_per_second

type Kind = swap | saved_life | caught(targets: Size, points: Int) | burn(depth: Depth)

data Event { tick: Size, kind: Kind }

// Tells of what has just happened, or else of what's about to, or else lists the keys.
pub fn headline(run: Game, keys: Str = "") -> Run {
  if top_event(run) is some(event) { return report(event, run) }
  forecast(run) else colored(keys, palette.faint(0))
}

// The newest event wins, except that a catch doesn't take over from a burn.
fn top_event(run: Game) -> Event? {
  events = recent_events(run)
  newest = try events.last()
  if newest.kind is :caught(_, _)
      and events.first_where(event => event.kind is :burn(_)) is some(burn) {
    return burn
  }

  newest
}

// The newest is last. Of those at one tick, the one that's added later here counts as the newer.
fn recent_events(run: Game) -> List<Event> {
  var events = List<Event>()
  if run.last_swap is some(swapped) { events.push(Event { tick: swapped.tick, kind: :swap }) }
  if run.life_saved_at is some(tick) { events.push(Event { tick, kind: :saved_life }) }
  if run.last_catch is some(caught) {
    events.push(Event { tick: caught.tick, kind: :caught(caught.targets.size, caught.points) })
  }

  if run.last_burn is some(burn) {
    events.push(Event { tick: burn.tick, kind: :burn(burn.depth) })
  }

  events.retain(event => run.now - event.tick < news_time)
  events.sort_by(event => event.tick)
  events
}

fn report(event: Event, run: Game) -> Run {
  match event.kind {
    :swap => plain("New group")
    // The group is still the one that saved it. A life is saved in a group's first six seconds, so
    // this news is over before that can be swapped.
    :saved_life =>
      plain("Your {if run.is_group_from_swap() { "swap" } else { "catch" }} saved your copy!")
    :caught(targets, points) => plain("{targets} together!  +{points.with_commas()}")
    :burn(0) => colored("A spark burned you!", palette.fire)
    :burn(depth) => colored("A spark burned your copy from {depth} s ago!", palette.fire)
  }
}

fn forecast(run: Game) -> Run? {
  if hints.visited_count(run.group, run.trail) == run.group.targets.size {
    return plain("That's it. Now watch your copies…")
  }

  wait = try tunnel.next_frame_in(run.now)
  if wait > scene.preview_time { return none }
  seconds = wait.ceil_div(ticks_per_second)
  colored("A deeper frame opens in {seconds}", palette.bright(run.deepest() + 1))
}
