// Tapes for both the scripts and the tests in src/. They're here because a script can't import a
// .tests file.
import /src/game { Game }
import /src/tape { Tape }

// A run that's left as soon as this many routes have been followed. One scores 100, and two 300.
pub fn with_catches(groups: Int, seed: Int = 1) -> Tape {
  var run = Game.new(seed), tape = Tape.new(seed)
  while run.catches < groups {
    run.steer_along_route()
    tape.record_tick(edit run)
  }

  tape
}
