test "a route scores" (seed: Int) {
  var run = Game.new(seed)
  expect play_route(edit run).is_empty()
  expect run.score == 100 and run.lives == 5
}

test "a route scores even if a copy is burned on a step that was taken before it" {
  // This player sets out ten seconds late, when the first route is no longer clear.
  var run = Game.new(8)
  headings = copy run.group.route.headings
  for _ in 0..200 { run.tick() }
  while run.score == 0 {
    run.steer(headings[run.now - 200])
    run.tick()
  }

  expect play_route(edit run) == [Burn { depth: 2, tick: 294 }]
  expect run.score == 200
}

test "a perfect player reaches the deepest frame with every life" {
  run = play_perfectly(3, 30)
  expect run.catches == 30 and run.lives == 5 and run.deepest() == 6
}

test "a route scores on the last life, though a spark is about to meet an earlier step" {
  var run = game.about_to_burn(1, 3000)
  expect play_route(edit run).is_empty()
  expect run.lives == 1 and run.life_saved_at == 3001 and run.score == 300
}
