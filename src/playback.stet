// A tape that's being watched.
import ./game { Burn, Game }
import ./tape { Tape }
import ./tunnel { frame_delay, seconds, ticks_per_second }

const jump_length = 5 * ticks_per_second

// How long before a step that was burned its jump lands.
const lead_in = 2 * ticks_per_second

// `run` is the picture that's shown.
pub type Playback {
  pub readonly tape: Frozen<Tape>,
  pub readonly run: Game,
  pub readonly is_paused: Bool,
}
  // **The picture is the run that was played,** however it got to this tick.
  claim @tape.shows(@run)
  claim @is_paused or @run.now < @tape.moves.size
  claim every method { identical(@tape, old @tape) }

pub fn Playback.new(take tape: Frozen<Tape>) -> Playback {
  Playback { run: tape.picture(0), is_paused: tape.length() == 0, tape }
}

fn Playback.is_at_end(self) -> Bool { @run.now == @tape.length() }

fn Playback.go_to(edit self, tick: Size) {
  require tick <= @tape.length()

  claim @run.now == tick and @is_paused == (old @is_paused or @is_at_end())

  @tape.wind(edit @run, tick)
  if tick == @tape.length() { @is_paused = true }
}

pub fn Playback.tick(edit self) {
  claim @run.now == old @run.now + if old @is_paused { 0 } else { 1 }

  if not @is_paused { @go_to(@run.now + 1) }
}

pub fn Playback.pause(edit self) { @is_paused = true }

pub fn Playback.toggle_pause(edit self) { @is_paused = not @is_paused or @is_at_end() }

pub fn Playback.jump_back(edit self) {
  claim @run.now == max(old @run.now - seconds(5), 0)

  @go_to(max(@run.now - jump_length, 0))
}

pub fn Playback.jump_ahead(edit self) {
  claim @run.now == min(old @run.now + seconds(5), @tape.length())

  @go_to(min(@run.now + jump_length, @tape.length()))
}

pub fn Playback.jump_to_burn(edit self) { @go_to(next_place(@tape.burns, @run.now) else return) }

// The nearest place after this tick from which to see a step that was burned, or else the earliest.
// A deep copy's step can come before that of an earlier burn, so the places aren't in order.
fn next_place(burns: [Burn], tick: Size) -> Size? {
  // No step of a run's first two seconds can be burned, so no place is before its start.
  places = burns.map(burn => Size(burn.tick - burn.depth * frame_delay - lead_in))
  places.filter(place => place > tick).min() else places.min()
}
