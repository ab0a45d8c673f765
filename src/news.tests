import ./floor
import ./player { playing, right }
import ./ring_walker

const saved = "Your catch saved your copy!"
const saved_by_swap = "Your swap saved your copy!"

test "a burn is reported, with whose it was" {
  var player = playing()
  while player.app.run.last_burn is none { player.app.tick() }
  expect player.screen().contains("♥♥♥♥·") and player.screen().contains("A spark burned you")
}

test "each burn names the figure that was touched, and the last one ends the run" {
  (key, victim) = each((" ", 0), ("d", 2))
  var player = playing(16), depths = Set<Int>()
  player.press(key)
  while player.app.mode is :playing {
    player.app.tick()
    burn = player.app.run.last_burn else continue
    if burn.tick < player.app.run.now { continue }
    depths.add(burn.depth)
    whose = if burn.depth == 0 { "you!" } else { "your copy from {burn.depth} s ago!" }
    expect player.screen().contains("A spark burned {whose}")
    expect player.screen().count("♥") == player.app.run.lives
    expect player.screen().contains("Game over") == (player.app.run.lives == 0)
  }

  expect depths.has(victim)
}

test "a new frame is announced, and then counted" {
  var player = playing()
  while player.app.run.now < 690 { player.app.tick() }
  expect player.screen().contains("A deeper frame opens in 1")
  expect not player.screen().contains("■ ■ ■")
  player.wait(10)
  expect player.screen().contains("■ ■ ■")
}

test "the bottom line tells of a saved copy" {
  var player = playing(65)
  for tick in 1..=1119 {
    expect headline(player.app.run).text != saved
    ring_walker.walk_to(edit player.app, tick)
  }

  lines = player.screen().lines().map(line => "{line}")
  expect lines[0].contains("♥····   Score 11,400  ×2") and lines[23].trim() == saved
}

test "a saved life is news for two seconds, over an older catch" {
  var run = game.with_catch_at(3000, game.about_to_burn(1, 3000))
  for tick in 1..=41 {
    run.tick()
    expect (headline(run).text == saved) == (tick <= 40)
  }
}

test "a catch or a burn that follows a saved life takes over the news" {
  var run = game.about_to_burn(1, 2990)
  run.tick()
  expect headline(game.with_catch_at(3001, run)).text == "2 together!  +100"
  run.tick()
  expect headline(game.with_catch_at(3002, run)).text == "2 together!  +100"
  expect headline(run).text == saved
  expect headline(game.with_burn(run)).text == "A spark burned you!"
}

test "a swap is news for two seconds" {
  var run = game.after_n(game.standing_on(floor.middle, 3000, []))
  for tick in 3001..=3041 {
    expect (headline(run).text == "New group") == (tick <= 3040)
    run.tick()
  }
}

test "a swap takes over from an older burn or saved life, but not from one at its tick or later" {
  (lives, words) = each((1, saved), (2, "A spark burned your copy from 3 s ago!"))
  var run = game.about_to_burn(Size(lives), 2990)
  run.tick()
  run.tick()
  expect headline(game.with_swap_at(3002, run)).text == "New group"
  expect headline(game.with_swap_at(each(3000, 3001), run)).text == words
}

test "a catch takes over from a swap" {
  run = game.with_swap_at(2990, game.standing_on(floor.middle, 3000, []))
  expect headline(game.with_catch_at(3000, run)).text == "2 together!  +100"
}

test "a copy that's saved after a swap is said to be saved by the swap, for two seconds" {
  var player = playing(2)
  player.press(right)
  player.run_to(1917)
  player.press("n")
  for tick in 1926..=1967 {
    player.run_to(tick)
    expect (player.line(23).trim() == saved_by_swap) == (1927 <= tick <= 1966)
    expect player.line(0).contains("♥····   Score 0 ")
  }
}

test "a saved life is put down to whatever brought the group that was up just before it" (
  seed: Int,
  swaps: [Bool; 3],
  wait: u8,
) {
  var run = game.after_n(game.stuck_at(600, seed)), is_from_swap = true
  for wants_swap in swaps {
    (group, score) = (run.group, run.score)
    while run.group == group {
      if wants_swap {
        run.choose(game.Move { heading: :up, wants_swap })
      } else {
        run.steer_along_route()
      }

      run.tick()
    }

    is_from_swap = run.score == score
  }

  // From here on, a lucky catch would take over the news.
  score = run.score
  for _ in 0..wait % 30 { run.tick() }
  run = game.with_life_saved(run) else return
  for _ in 0..40 {
    if run.score > score or run.is_over() { return }
    expect headline(run).text == if is_from_swap { saved_by_swap } else { saved }
    run.choose(game.Move { heading: :still, wants_swap: true })
    run.tick()
  }
}

test "a catch doesn't take over from a burn, though it ends the news of a swap since" {
  var run = game.about_to_burn(2, 2990)
  for _ in 0..3 { run.tick() }
  if each(false, true) { run = game.with_swap_at(3002, run) }
  run = game.with_catch_at(3003, run)
  for tick in 3003..=3042 {
    words = if tick <= 3040 {
      "A spark burned your copy from 3 s ago!"
    } else {
      "2 together!  +100"
    }

    expect headline(run).text == words
    run.tick()
  }
}
