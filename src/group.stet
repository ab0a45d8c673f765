// The prize: targets in several frames, which all have to be touched at once.
import random { Rng }
import ./dodge { Dodge }
import ./floor { Heading, Spot }
import ./route { Route }
import ./spark { Spark }
import ./trail { Trail, spot_before }
import ./tunnel { Depth, deepest_at, frame_delay, reaction_time }

// A figure touches a target from this many steps away.
pub const reach = 4

pub const max_targets = 5
pub type TargetCount = Int where 2 <= it <= max_targets

// A target lies on the floor of one frame, and only that frame's figure can touch it.
pub data Target { depth: Depth, spot: Spot }

spec fn square(steps: Int) -> Int { steps * steps }

pub fn Target.is_touched_from(self, spot: Spot) -> Bool {
  claim result == (square(@spot.x - spot.x) + square(@spot.y - spot.y) <= square(4))

  @spot.is_within(reach, of: spot)
}

// The targets are in the order that the player has to visit them, which is deepest first. `route`
// is one way to do it.
pub type Group { pub readonly targets: List<Target>, pub readonly route: Route }
  // **Several copies.** The first two targets belong to two different copies.
  claim @targets.size >= 2 and @targets[0].depth > @targets[1].depth >= 1
  claim every target in @targets { target.depth <= deepest_at(@route.starts_at) }
  // **Placed from a path.** When the route ends, each copy is on its target.
  claim every target in @targets {
    target.depth * frame_delay <= @route.headings.size
      and target.spot == @route.spots[@route.headings.size - target.depth * frame_delay]
  }

// Puts a target in each of `count` neighboring frames, from `deepest` outward.
fn Group.along(take walk: Route, deepest: Depth, count: TargetCount) -> Group {
  require 2 <= deepest <= deepest_at(walk.starts_at) and count <= deepest + 1
  require deepest * frame_delay <= walk.headings.size

  claim result.route == walk and result.targets.size == count

  targets = List.filled_by(count, i => {
    Target { depth: deepest - i, spot: walk.before_end((deepest - i) * frame_delay) }
  })

  Group { targets, route: walk }
}

// A group for a player who has left this trail and is walking this way.
pub fn Group.random(
  edit rng: Rng,
  walked: Trail,
  heading: Heading,
  now: Size,
  count: TargetCount,
) -> Group {
  require count <= deepest_at(now) + 1

  claim result.route.starts_at == now and result.route.spots[0] == spot_before(walked.path, 0)
  claim result.targets.size == count and not result.is_caught(walked)
  claim result.route.begins_by(heading) and are_apart(result.targets)

  Group.after(edit rng, walked, opening(walked, heading, now), count)
}

// The same, with a route that's clear of every spark that can be dodged. Among thick sparks hardly
// any random route is, so each try dodges them for longer first, until none is left to meet.
pub fn Group.among(
  edit rng: Rng,
  walked: Trail,
  heading: Heading,
  now: Size,
  count: TargetCount,
  sparks: [Spark],
) -> Group {
  require count <= deepest_at(now) + 1

  claim result.route.starts_at == now and result.route.spots[0] == spot_before(walked.path, 0)
  claim result.targets.size == count and not result.is_caught(walked)
  claim result.route.begins_by(heading) and are_apart(result.targets)

  var lead = opening(walked, heading, now), group = Group.after(edit rng, walked, lead, count)
  dodge = Dodge.after(lead, sparks)
  for steps in dodge.headings.chunks(steps_between_tries) {
    if dodge.avoided.all(spark => group.route.is_clear_of(spark)) { break }
    for step in steps { lead.walk(step, 1) }
    group = Group.after(edit rng, walked, lead, count)
  }

  group
}

const steps_between_tries = 5

// The player carries on as before, until there has been time to see the group.
pub fn opening(walked: Trail, heading: Heading, now: Size) -> Route {
  var walk = Route.new(walked.figure(0), now)
  walk.walk(heading, reaction_time)
  walk
}

// A group whose route begins with `lead`. Even for the largest groups, over one proposal in ten is
// spread out, and hardly any is already caught, so it doesn't take long to find one.
fn Group.after(edit rng: Rng, walked: Trail, lead: Route, count: TargetCount) -> Group {
  require count <= deepest_at(lead.starts_at) + 1

  claim result.route.continues(lead) and result.targets.size == count
  claim not result.is_caught(walked) and are_apart(result.targets)

  loop {
    group = Group.propose(edit rng, lead, count)
    if group.is_spread_out() and not group.is_caught(walked) { return group }
  }
}

// Makes up the rest of a walk, and places targets from it.
fn Group.propose(edit rng: Rng, lead: Route, count: TargetCount) -> Group {
  require count <= deepest_at(lead.starts_at) + 1

  claim result.route.continues(lead) and result.targets.size == count

  deepest = rng.between(max(count - 1, 2), deepest_at(lead.starts_at))
  var walk = lead
  walk.walk_to(random_spot(edit rng))
  walk.walk(:still, pause_at_first_target)
  for _ in 0..deepest { add_leg(edit walk, edit rng) }
  Group.along(walk, deepest, count)
}

const pause_at_first_target = 10

// A leg is shorter than the frame delay allows, which leaves time for a late turn.
const shortest_leg = 12
const longest_leg = 17

fn random_spot(edit rng: Rng) -> Spot {
  Spot { x: rng.between(-floor.max_x, floor.max_x), y: rng.between(-floor.max_y, floor.max_y) }
}

// Runs straight, and then waits out the rest of one frame delay.
fn add_leg(edit walk: Route, edit rng: Rng) {
  claim walk.starts_at == old walk.starts_at and walk.spots[0] == old walk.spots[0]
  claim walk.headings.size == old walk.headings.size + frame_delay
  claim every i, earlier in old walk.headings { walk.headings[i] == earlier }

  ways: [Heading; 4] = [:up, :down, :left, :right]
  steps = rng.between(shortest_leg, longest_leg)
  walk.walk(ways[rng.below(ways.size)], steps)
  walk.walk(:still, frame_delay - steps)
}

// No spot touches two targets, so standing still can't score.
pub spec fn are_apart(targets: [Target]) -> Bool {
  every later in 0..targets.size {
    every earlier in 0..later { not share_a_spot(targets[earlier], targets[later]) }
  }
}

spec fn share_a_spot(one: Target, other: Target) -> Bool {
  opaque

  any spot: Spot { one.is_touched_from(spot) and other.is_touched_from(spot) }
}

proof fn distant_targets_share_no_spot(one: Target, other: Target) {
  claim if share_a_spot(one, other) { one.spot.is_within(2 * reach + 1, of: other.spot) }

  prove every spot: Spot {
    if one.is_touched_from(spot) and other.is_touched_from(spot) {
      square(one.spot.x - other.spot.x) + square(one.spot.y - other.spot.y) <= 64
    }
  } by {
    sum_of_short_moves(
      one.spot.x - spot.x,
      one.spot.y - spot.y,
      spot.x - other.spot.x,
      spot.y - other.spot.y,
    )
  }
}

proof fn sum_of_short_moves(x1: Int, y1: Int, x2: Int, y2: Int) {
  require square(x1) + square(y1) <= 16 and square(x2) + square(y2) <= 16

  claim square(x1 + x2) + square(y1 + y2) <= 64
}

fn Group.is_spread_out(self) -> Bool {
  claim if result { are_apart(@targets) }

  for i, target in @targets {
    prove every other in @targets {
      if share_a_spot(other, target) { other.spot.is_within(2 * reach + 1, of: target.spot) }
    } by {
      distant_targets_share_no_spot(other, target)
    }

    if @targets[..i].any(other => other.spot.is_within(2 * reach + 1, of: target.spot)) {
      return false
    }
  }

  true
}

pub fn Group.is_caught(self, walked: Trail) -> Bool {
  claim result == every target in @targets {
    target.is_touched_from(spot_before(walked.path, target.depth * frame_delay))
  }

  @targets.all(target => target.is_touched_from(walked.figure(target.depth)))
}

// **Winnable.** A player who has followed a group's route to its end catches the group.
pub proof fn route_catches_group(group: Group, walked: Trail) {
  require walked.path.size == group.route.starts_at + group.route.spots.size
  require every i in 0..group.route.spots.size {
    walked.path[group.route.starts_at + i] == group.route.spots[i]
  }

  claim group.is_caught(walked)
}

pub spec fn pairs(count: Int) -> Int { count * (count - 1) / 2 }

// Each pair of targets is worth 100.
pub fn Group.points(self) -> Int {
  claim result >= 100 and result == 100 * pairs(@targets.size)

  50 * @targets.size * (@targets.size - 1)
}
