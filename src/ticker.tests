import ./player { playing }

test "the game moves 20 times a second, however many keys are pressed" {
  var player = playing()
  for _ in 0..100 {
    player.session.advance(10ms)
    player.press("d")
  }

  expect player.app.run.now == 20 and player.app.run.trail.figure(0).x == 20
}

test "a terminal that can't keep up slows the game, which doesn't jump ahead" {
  var player = playing()
  player.session.advance(3s)
  _ = player.screen()
  expect player.app.run.now == 1
}
