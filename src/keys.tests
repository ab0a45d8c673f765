// The keys of a run. Those of the other screens are in review.tests, and N is in swaps.tests.
import ./player { Button, key_for, new_player, playing }

type Action = press(Button) | wait(Moments)
type Moments = Int where 1 <= it <= 30

test "the figure keeps walking until Space stops it" {
  var player = playing()
  before = player.screen()
  player.press("\x1b[C")
  player.wait(5)
  player.press("\x1b[A")
  player.wait(2)
  player.press(" ")
  player.wait(3)
  expect player.app.run.trail.figure(0) == floor.Spot { x: 5, y: -2 }
  expect player.screen() != before
}

test "the letter keys steer too, even with Caps Lock on" {
  var player = playing()
  for key in each("wasd", "khjl", "WASD").chars {
    player.press("{key}")
    player.wait(if key is 'w' | 'k' | 'W' | 'a' | 'h' | 'A' { 3 } else { 1 })
  }

  expect player.app.run.trail.figure(0) == floor.Spot { x: -2, y: -2 }
}

test "typing a group's route scores it" {
  var player = playing()
  expect player.screen().contains("♥♥♥♥♥   Score 0  ×1   Best 0   Frames ■ ■")
  expect player.screen().contains("◆")
  route = copy player.app.run.group.route
  for heading in route.headings {
    player.press(key_for(heading))
    player.wait(1)
  }

  expect player.screen().contains("♥♥♥♥♥   Score 100  ×2")
  expect player.screen().contains("2 together!  +100")
}

test "README.md's first catch works, whether the player sets off at once or looks around first" {
  var player = playing(1)
  expect player.screen().contains("✓")
  player.wait(each(0, 20, 40, 100))
  player.press(key_for(:left))
  player.wait(31)
  expect player.line(0).contains("Score 100 ")
  expect player.line(23).trim() == "2 together!  +100"
}

test "P pauses and carries on" {
  var player = playing()
  player.press("p")
  player.wait(10)
  expect player.screen().contains("Paused") and player.app.run.now == 0
  player.press("p")
  player.wait(10)
  expect not player.screen().contains("Paused") and player.app.run.now == 10
}

test "each key that pauses also carries on the same run" {
  var player = playing()
  player.wait(10)
  player.press(each("p", "\x1b", "\r"))
  expect player.screen().contains("Paused")
  player.press(each("p", "\x1b", "\r"))
  player.wait(1)
  expect not player.screen().contains("Paused") and player.app.run.now == 11
}

test "after the last life, Enter plays again and Space doesn't" {
  var player = playing()
  while player.app.mode is :playing { player.app.tick() }
  player.press(" ")
  expect player.screen().contains("Game over")
  player.press("\r")
  expect player.screen().contains("♥♥♥♥♥") and not player.screen().contains("Game over")
}

test "the figures go where the keys say, and no key starts a run again" (actions: List<Action>) {
  var player = playing(), path: List<(Int, Int)> = [(0, 0)], way = (0, 0), is_paused = false

  // These take at most 15 seconds, which is too soon to lose five lives.
  for action in actions.first_items(10) {
    match action {
      :press(button) => {
        player.press(button.keys)
        turn = match button {
          :up => (0, -1)
          :down => (0, 1)
          :left => (-1, 0)
          :right => (1, 0)
          :space => (0, 0)
          :pause | :escape | :enter | :swap | :other => way
        }

        if not is_paused { way = turn }
        if button is :pause | :escape | :enter { is_paused = not is_paused }
      }
      :wait(ticks) => {
        player.wait(ticks)
        for _ in 0..if is_paused { 0 } else { ticks } {
          (x, y) = path[path.size - 1]
          path.push(((x + way.0).clamp(-36, 36), (y + way.1).clamp(-18, 18)))
        }
      }
    }

    expect player.screen().contains("Paused") == is_paused
    expect player.app.run.now == path.size - 1
    for depth in 0..=2 {
      spot = player.app.run.trail.figure(depth)
      expect (Int(spot.x), Int(spot.y)) == path[max(path.size - 1 - 20 * depth, 0)]
    }
  }
}

test "R does nothing until a run has ended" {
  var player = new_player()
  for keys in ["r", "\rr", "pr"] {
    player.press(keys)
    expect not player.app.review.is_open()
  }
}

test "T does nothing during a run" {
  var player = playing()
  player.press(each("t", "pt"))
  expect not player.app.review.is_open()
}
