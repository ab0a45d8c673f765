import ./ring_walker

fn Practice.wait(edit self, ticks: Int) {
  for _ in 0..ticks { @tick() }
}

test "the run-up shows the three seconds before, whatever is pressed, and counts them" {
  (recorded, seen) = tape.played(0, 420, run => ring_walker.toward_next_ring(run))
  from = each(0, 1, 25, 59, 60, 61, 400, 420)
  var practice = Practice(Frozen.of(recorded), Size(from))
  for ticks in 0..60 {
    expect game.are_alike(practice.run, seen[max(from - 60 + ticks, 0)])
    expect practice.count() == 3 - ticks / 20
    practice.steer(if ticks < 59 { :up } else { seen[from].heading })
    practice.tick()
  }

  expect game.are_alike(practice.run, seen[from]) and practice.count() is none
}

test "the player sets off by the run-up's last key, or else as the tape took its last step" {
  // The tape turns from right to down just after tick 10.
  (recorded, _) = tape.played(1, 20, run => if run.now < 10 { :right } else { :down })
  (keys, x, y) = each((List<Heading>(), 11, 0), ([:left, :up], 10, -1), ([:left, :still], 10, 0))
  var practice = Practice(Frozen.of(recorded), 10)
  for key in keys {
    practice.steer(key)
    practice.wait(7)
  }

  while practice.run.now < 11 { practice.tick() }
  expect practice.run.trail.figure(0) == floor.Spot { x: floor.X(x), y: floor.Y(y) }
}

test "practice goes on just as the run would have, had it been steered that way" (
  seed: u8,
  before: [Heading; 4],
  after: [Heading; 4],
  from: u8,
) {
  (recorded, _) = tape.played(seed, 256, run => before[run.now / 64])
  (_, expected) = tape.played(seed, Int(from) + 160, run => {
    if run.now < from { before[run.now / 64] } else { after[(run.now - from) / 40] }
  })

  var practice = Practice(Frozen.of(recorded), from)
  practice.wait(60)
  for picture in expected[Int(from) + 1..] {
    practice.steer(after[(practice.run.now - from) / 40])
    practice.tick()
    expect game.are_alike(practice.run, picture)
  }
}

test "nothing moves or turns during a pause, in the run-up or after it" {
  var practice = Practice(Frozen.of(tape.ring_walk(0)), 400)
  ticks = each(10, 65)
  practice.wait(ticks)
  practice.toggle_pause()
  practice.steer(:up)
  practice.wait(100)
  practice.toggle_pause()
  practice.wait(70 - ticks)
  expect practice.run.now == 410 and practice.run.heading is :left
}

test "a new try forgets the key from the one before" {
  var practice = Practice(Frozen.of(tape.ring_walk(0)), 400)
  practice.steer(:right)
  practice.wait(3000)
  practice.try_again()
  practice.wait(60)
  expect practice.run.now == 400 and practice.run.heading is :left
}

test "the run-up has the tape's swaps, but not one that it asked for where the player takes over" {
  (recorded, seen) = tape.with_swaps()
  from = each(200, 201, 230)
  var practice = Practice(Frozen.of(recorded), Size(from))
  practice.wait(60)
  expect game.are_alike(practice.run, seen[from])
  practice.tick()
  expect practice.run.group == seen[from].group
}
