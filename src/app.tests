fn App.wait(edit self, ticks: Int) {
  for _ in 0..ticks { @tick() }
}

test "the demonstration scores and repeats, and doesn't count as the best score" {
  var app = App.new(1)
  app.wait(demo_length - 1)
  expect app.run.score > 0 and app.run.lives == 5
  app.wait(1)
  expect app.mode is :title and app.run.now == 0 and app.best_score == 0
}

test "nothing moves or turns during a pause" {
  var app = App.new(1)
  app.start_run()
  app.steer(:left)
  app.wait(5)
  app.toggle_pause()
  app.steer(:right)
  app.wait(100)
  app.toggle_pause()
  app.wait(1)
  expect app.run.now == 6 and app.run.trail.figure(0) == floor.Spot { x: -6, y: 0 }
}

test "the best score outlasts its run, and the next run is a new one" {
  var app = App.new(Int.max_value())
  app.start_run()
  first_targets = copy app.run.group.targets
  while app.run.score == 0 {
    app.run.steer_along_route()
    app.tick()
  }

  app.steer(:still)
  app.wait(6000)
  expect app.mode is :over
  app.start_run()
  expect app.best_score == 100 and app.run.score == 0 and app.run.lives == 5
  expect app.run.group.targets != first_targets
}

test "the tape has the run's steps, and neither its pauses nor the demonstration" {
  var app = App.new(1)
  app.wait(30)
  app.start_run()
  app.steer(:up)
  app.steer(:left)
  app.wait(2)
  app.toggle_pause()
  app.wait(100)
  app.toggle_pause()
  app.steer(:down)
  app.wait(1)
  expect app.tape.moves == [Heading.left, :left, :down].map(heading => game.Move { heading })
  expect game.are_alike(app.tape.picture(3), app.run)
}
