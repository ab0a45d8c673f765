// A tape that's being watched.
import ./game { Game }
import ./tape { Tape }

// `run` is the picture that's shown.
pub type Playback {
  pub readonly tape: Frozen<Tape>,
  pub readonly run: Game,
  pub readonly is_paused: Bool,
}

pub fn Playback.new(take tape: Frozen<Tape>) -> Playback {
  Playback { run: tape.picture(0), is_paused: tape.length() == 0, tape }
}

fn Playback.is_at_end(self) -> Bool { @run.now == @tape.length() }

fn Playback.go_to(edit self, tick: Size) {
  @tape.wind(edit @run, tick)
  if @is_at_end() { @is_paused = true }
}

pub fn Playback.tick(edit self) {
  if not @is_paused { @go_to(@run.now + 1) }
}

pub fn Playback.toggle_pause(edit self) { @is_paused = not @is_paused or @is_at_end() }
