// The tapes that this game knows of.
import ./shelf { Entry, Shelf }
import ./tape { Tape }

pub type Library { pub readonly shelf: Shelf = Shelf.new() }

pub fn Library.new() -> Library { Library {} }

// Keeps the tape of a run that has just ended, if it scored and is among the best. Returns its
// rank.
pub fn Library.keep(edit self, tape: Tape) -> Size? {
  if tape.score == 0 { return none }
  ended_at = @shelf.end_time(Clock.now())
  entry = Entry { tape: Frozen.of(tape), ended_at, id: Random.below(1 << 32) }
  @shelf.add(entry)
  @shelf.rank_of(entry)
}
