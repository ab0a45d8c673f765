// A walk that the player could take. It can only be built a step at a time, by the same rule that
// moves the player.
import ./floor { Heading, Spot }
import ./spark { Spark }
import ./tunnel { frame_delay, max_depth, seconds }

// The player would be on `spots[i]` at the tick `starts_at + i`, and then steer by `headings[i]`.
pub type Route {
  pub readonly starts_at: Size,
  pub readonly spots: List<Spot>,
  pub readonly headings: List<Heading>,
}
  // **Walkable.** Each spot is where one tick of steering leads from the one before.
  claim @spots.size == @headings.size + 1
  claim every i in 0..@headings.size { @spots[i + 1] == @spots[i].step(@headings[i]) }

pub fn Route.new(start: Spot, now: Size) -> Route {
  Route { starts_at: now, spots: [start], headings: [] }
}

pub fn Route.ends_at(self) -> Int { @starts_at + @headings.size }

// Where the player would be this many ticks before the end.
pub fn Route.before_end(self, ticks: Size) -> Spot {
  require ticks <= @headings.size

  @spots[@headings.size - ticks]
}

// How to steer at this tick, or none if the route doesn't cover it.
pub fn Route.heading_at(self, tick: Size) -> Heading? { @headings.get(tick - @starts_at) }

pub fn Route.walk(edit self, heading: Heading, ticks: Size) {
  claim @starts_at == old @starts_at and @spots[0] == old @spots[0]
  claim @headings.size == old @headings.size + ticks
  claim every i, earlier in old @headings { @headings[i] == earlier }
  claim every i in old @headings.size..@headings.size { @headings[i] == heading }

  for _ in 0..ticks {
    @spots.push(@spots[@headings.size].step(heading))
    @headings.push(heading)
  }
}

// Walks across and then up or down.
pub fn Route.walk_to(edit self, goal: Spot) {
  claim @starts_at == old @starts_at and @spots[0] == old @spots[0]
  claim @headings.size >= old @headings.size
  claim every i, earlier in old @headings { @headings[i] == earlier }

  from = @before_end(0)
  @walk(if goal.x < from.x { :left } else { :right }, (goal.x - from.x).abs())
  @walk(if goal.y < from.y { :up } else { :down }, (goal.y - from.y).abs())
}

// Its first second needs no key from a player who has this heading.
pub spec fn Route.begins_by(self, heading: Heading) -> Bool {
  @headings.size >= seconds(1) and every i in 0..seconds(1) { @headings[i] == heading }
}

// It starts when and where `lead` does, and takes all of its steps first.
pub spec fn Route.continues(self, lead: Route) -> Bool {
  @starts_at == lead.starts_at
    and @spots[0] == lead.spots[0]
    and @headings.size >= lead.headings.size
    and every i, heading in lead.headings { @headings[i] == heading }
}

// No step of the route leads into the spark, either when the player takes it or when a copy does.
pub spec fn avoids(route: Route, spark: Spark) -> Bool {
  every i in 0..route.spots.size {
    every depth in 0..=max_depth {
      not spark.burns(depth, route.spots[i], route.starts_at + i + depth * frame_delay)
    }
  }
}

pub fn Route.is_clear_of(self, spark: Spark) -> Bool {
  claim result == avoids(self, spark)

  for i, spot in @spots {
    for depth in 0..=max_depth {
      if spark.burns(depth, spot, @starts_at + i + depth * frame_delay) { return false }
    }
  }

  true
}
