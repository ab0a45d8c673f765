// Swapping a group by N, as the player sees it.
import ./game
import ./player { Player, left, new_player, playing, right }
import ./ring_walker

const offer = "n new group"

// Plays seed 336 to its end, with N pressed during a pause.
fn after_n_in_a_pause() -> Player {
  var player = playing(336)
  player.catch_groups(2)
  expect player.app.run.now == 166
  player.run_to(366)
  stuck_on = player.app.run.group
  expect player.line(23).contains(offer)
  player.press("pn")
  expect not player.line(23).contains(offer)
  player.press("p")
  player.wait(5)
  expect player.app.run.group == stuck_on and player.line(0).contains("×3")
  while player.app.mode is :playing { player.app.tick() }
  player
}

test "N isn't offered before a group's ten seconds are up, and isn't remembered" {
  var player = playing(2761)
  first = player.app.run.group
  player.run_to(199)
  expect player.line(23).trim() == "arrows steer   space stop   p pause   q quit"
  player.press("n")
  player.wait(1)
  expect player.line(23).trim() == "arrows steer   space stop   n new group   p pause   q quit"
  player.wait(10)
  expect player.app.run.now == 210 and player.app.run.group == first
}

test "N gives a new group at the next tick, which has its own ten seconds" {
  var player = playing(2761)
  first = player.app.run.group
  player.run_to(200)
  player.press(each("n", "N", "nn"))
  expect player.app.run.group == first
  player.wait(1)
  second = player.app.run.group
  expect second.targets != first.targets and second.targets.size == 2
  expect player.line(0).contains("♥♥♥♥♥   Score 0  ×1") and player.line(23).trim() == "New group"
  player.wait(1)
  player.press("n")
  player.run_to(400)
  expect player.app.run.group == second and not player.app.can_swap()
  player.wait(1)
  expect player.app.can_swap()
}

test "a swap costs the multiplier, and isn't counted among the groups" {
  var player = playing(972)
  player.catch_groups(3)
  expect player.app.run.now == 171
  player.run_to(371)
  expect player.line(0).contains("Score 600  ×4")
  player.press("n")
  player.wait(1)
  expect player.line(0).contains("Score 600  ×1")
  expect player.app.run.group.route.starts_at == 372 and player.app.run.group.targets.size == 3
  player.catch_groups(4)
  expect player.line(0).contains("Score 900  ×2")
  while player.app.mode is :playing { player.app.tick() }
  expect player.box_line("4").starts_with("4 groups in")
}

test "a swap keeps the number of targets, though another frame has opened" {
  var player = playing(263)
  player.catch_groups(6)
  expect player.app.run.now == 437
  player.run_to(700)
  expect player.line(0).contains("Score 5,100  ×7") and player.app.run.deepest() == 3
  player.press("n")
  player.wait(1)
  expect player.app.run.group.route.starts_at == 701 and player.app.run.group.targets.size == 3
}

test "a catch at the swap's tick stands, and the key is forgotten" {
  var player = playing(2761)
  player.run_to(200)
  ring_walker.walk_to(edit player.app, 277)

  var without = copy player.app.run
  player.press("n")
  expect player.app.run.wants_swap
  while player.app.mode is :playing {
    tick = player.app.run.now + 1
    ring_walker.walk_to(edit player.app, tick)
    ring_walker.walk_to(edit without, tick)
    expect game.are_alike(player.app.run, without)
    if without.now == 278 { expect player.line(0).contains("Score 100  ×2") }
  }
}

test "N does nothing during a pause" {
  player = after_n_in_a_pause()
  expect player.app.run.now == 1682 and player.app.run.score == 300
  expect player.app.run.last_swap is none
}

test "a swap that's asked for just before a pause happens after it" {
  var player = playing(2761)
  player.run_to(200)
  player.press("np")
  player.wait(10)
  player.press("p")
  player.wait(1)
  expect player.app.run.group.route.starts_at == 201
}

test "N swaps in practice once the turn is the player's, and leaves the tape as it was" {
  var player = after_n_in_a_pause()
  player.press("rp{right.repeat(4)}")
  stuck_on = player.watched().run.group
  player.press("\r")
  for _ in 0..60 {
    expect not player.line(23).contains(offer)
    player.press("n")
    player.wait(1)
  }

  expect player.practice().run.now == 400 and player.practice().run.group == stuck_on
  player.press("pnp")
  expect not player.practice().run.wants_swap
  expect player.line(23).trim()
    == "arrows steer   space stop   n new group   p pause   r tape   q quit"
  player.press("n")
  player.wait(1)
  group = player.practice().run.group
  expect group.route.starts_at == 401 and group.targets.size == 2
  expect player.line(0).contains("Score 300  ×1") and player.line(23).trim() == "New group"

  player.press("r")
  expect player.watched().run.now == 400 and player.watched().run.group == stuck_on
  expect player.line(0).contains("Score 300  ×3")
}

test "N does nothing on any other screen" {
  (has_played, keys) = each((false, ""), (true, ""), (true, "t"), (true, "r{right.repeat(4)}"))
  screens = ["n", ""].map(key => {
    var player = if has_played { after_n_in_a_pause() } else { new_player() }
    player.press("{keys}{key}")
    expect not player.screen().contains(offer)
    player.wait(3)
    player.screen()
  })

  expect screens[0] == screens[1]
}

test "a tape shows a swap as it was seen" {
  var player = playing(2761), seen = List<(Text, Text, Text)>()
  player.run_to(200)
  player.press("n")
  for _ in 0..50 {
    seen.push(player.picture())
    player.wait(1)
  }

  while player.app.mode is :playing { player.app.tick() }
  player.press("r{right.repeat(3)}{left}")
  for picture in seen {
    expect player.picture() == picture
    player.wait(1)
  }

  expect seen[1].2 == "New group"
}
