// Finds a way past the sparks that are on the display, so that a route can be laid among them.
import ./floor { Heading, Spot }
import ./route { Route }
import ./spark { Spark }
import ./tunnel { frame_delay, max_depth }

// A walk that lasts until every spark has gone, and the sparks that it gets past.
pub data Dodge { headings: List<Heading>, avoided: List<Spark> }

// How to go on from the end of `opening`. A spark is left out only if no walk at all could get past
// both it and the earlier ones that were kept.
pub fn Dodge.after(opening: Route, sparks: [Spark]) -> Dodge {
  until = sparks.map(spark => spark.gone_at).max() else 0
  avoidable = sparks.filter(spark => opening.is_clear_of(spark))
  if find_way(opening, avoidable, until) is some(headings) {
    return Dodge { headings, avoided: avoidable }
  }

  var dodge = Dodge { headings: [], avoided: [] }
  for spark in avoidable {
    avoided = dodge.avoided + [spark]
    if find_way(opening, avoided, until) is some(headings) { dodge = Dodge { headings, avoided } }
  }

  dodge
}

fn find_way(opening: Route, sparks: [Spark], until: Int) -> List<Heading>? {
  var search = Search { sparks, until }
  if search.gets_through(opening.before_end(0), opening.ends_at()) { search.way } else { none }
}

// `way` has the steps that led to the place that's being tried.
type Search {
  sparks: [Spark],
  until: Int,
  way: List<Heading> = [],
  dead_ends: Set<(Spot, Int)> = Set(),
}

// Tries every way on from this spot and tick, and standing still first.
fn Search.gets_through(edit self, spot: Spot, tick: Int) -> Bool {
  if tick >= @until { return true }
  if @dead_ends.has((spot, tick)) or is_unsafe(spot, tick, @sparks) { return false }
  for heading in Heading.all {
    @way.push(heading)
    if @gets_through(spot.step(heading), tick + 1) { return true }
    _ = @way.pop()
  }

  @dead_ends.add((spot, tick))
  false
}

// Whether standing here at this tick would get the player or a copy burned.
fn is_unsafe(spot: Spot, tick: Int, sparks: [Spark]) -> Bool {
  for spark in sparks {
    for depth in 0..=max_depth {
      if spark.burns(depth, spot, tick + depth * frame_delay) { return true }
    }
  }

  false
}
