import ./game { Game }

// A second of walking this way from the middle, from this tick.
fn opening_at(now: Size, heading: Heading = :still) -> Route {
  var opening = Route.new(floor.middle, now)
  opening.walk(heading, 20)
  opening
}

fn Dodge.is_walkable_after(self, opening: Route) -> Bool {
  var walk = copy opening
  for heading in @headings { walk.walk(heading, 1) }
  @avoided.all(spark => walk.is_clear_of(spark) and spark.gone_at <= walk.ends_at())
}

test "with no sparks, there's nothing to dodge" {
  expect Dodge.after(opening_at(0), []) == Dodge { headings: [], avoided: [] }
}

test "a spark that's coming for the player is dodged" {
  spark = Spark.new(0, 200, 0)
  dodge = Dodge.after(opening_at(0), [spark])
  expect dodge.avoided == [spark] and dodge.is_walkable_after(opening_at(0))
  expect dodge.headings.any(heading => heading is not :still)
}

test "a spark that meets the opening is left out, and the others aren't" {
  (near, later) = (Spark.new(0, 200, 0), Spark.new(0, 200, 100))
  dodge = Dodge.after(opening_at(140), [near, later])
  expect dodge.avoided == [later] and dodge.is_walkable_after(opening_at(140))
}

test "a wall of sparks loses only the one that would close its last gap" {
  // They fall at once, from the left to the right, too close together to walk between.
  wall = List.filled_by(20, i => Spark.new(400 * i - 3800, 130, 0))
  dodge = Dodge.after(opening_at(0), wall)
  expect dodge.avoided == wall.filter(spark => spark.x != 3400)
  expect dodge.is_walkable_after(opening_at(0))
  expect has_way_past(opening_at(0), wall[..18]) and not has_way_past(opening_at(0), wall[..19])
}

// The slow model: whether any walk that begins with `opening` outlasts these sparks. It follows
// every spot that the player could be on.
pub fn has_way_past(opening: Route, sparks: [Spark]) -> Bool {
  if not sparks.all(spark => opening.is_clear_of(spark)) { return false }
  var spots: List<Spot> = [opening.before_end(0)], tick = opening.ends_at()
  while sparks.any(spark => tick < spark.gone_at) {
    tick += 1
    reached = Set.of(spots.flat_map(spot => Heading.all.map(heading => spot.step(heading))))
    spots = reached.keys().filter(spot => {
      sparks.all(spark => Route.new(spot, tick).is_clear_of(spark))
    })

    if spots.is_empty() { return false }
  }

  true
}

test "among a real run's thickest sparks, one is left out only if there's no way past it" {
  var run = Game.new(each(0..3)), left_out = 0
  while run.now < 5400 {
    run.steer_along_route()
    run.tick()
    if run.now < 5000 or run.now % 10 != 0 { continue }
    opening = opening_at(run.now, Heading.all[run.now / 10 % 5])
    dodge = Dodge.after(opening, run.sparks)
    expect dodge.is_walkable_after(opening)
    for spark in run.sparks.filter(spark => not dodge.avoided.has(spark)) {
      expect not has_way_past(opening, dodge.avoided + [spark])
      left_out += 1
    }
  }

  expect left_out > 0
}
