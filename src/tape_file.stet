// A tape as a file: a `Saved` in Stet's binary format, and then a checksum of that.
import bytes { Bytes }
import crc
import ./floor { Heading }
import ./game { Move }
import ./shelf { Entry, Shelf }
import ./tape { Tape }

// `swaps` has the ticks at which the player asked for one. Playing the moves gives the score too.
// If it gives another, they aren't the run that was saved.
data Saved {
  seed: Int,
  headings: List<Heading>,
  score: Size,
  ended_at: Moment,
  id: Int,
  swaps: List<Size> = [],
}

fn Saved.moves(self) -> List<Move> {
  swaps = Set.of(@swaps)
  List.filled_by(@headings.size, tick => {
    Move { heading: @headings[tick], wants_swap: swaps.has(tick) }
  })
}

Saved is Bytes { is_saved = true }

const extension = ".tape"

// Each run has a name of its own, so a file is never written twice.
pub fn name_for(entry: Entry) -> Text {
  "{entry.tape.score}-{entry.ended_at.micros()}-{entry.id}{extension}"
}

pub fn is_tape_name(name: Str) -> Bool { name.ends_with(extension) }

pub fn encode(entry: Entry) -> List<u8> { with_checksum(bytes.encode(saved_form(entry))) }

fn saved_form(entry: Entry) -> Saved {
  tape = entry.tape
  var swaps = List<Size>()
  for tick, move in tape.moves {
    if move.wants_swap { swaps.push(tick) }
  }

  Saved {
    seed: tape.seed,
    headings: tape.moves.map(move => move.heading),
    score: tape.score,
    ended_at: entry.ended_at,
    id: entry.id,
    swaps,
  }
}

fn with_checksum(body: [u8]) -> List<u8> { concat([body, crc.crc32(0, body).le_bytes()]) }

// Returns none if the file is damaged. A tape that's already `known` isn't played through again.
pub fn decode(contents: [u8], known: Shelf) -> Entry? {
  body = try contents.slice(0, contents.size - 4)
  if contents != with_checksum(body) { return none }
  saved = try bytes.try_decode<Saved>(body)
  if known.entries.first_where(entry => saved_form(entry) == saved) is some(entry) { return entry }

  tape = try Tape.of(saved.seed, saved.moves())
  entry = Entry { tape: Frozen.of(tape), ended_at: saved.ended_at, id: saved.id }
  if saved_form(entry) != saved or saved.score == 0 { return none }
  entry
}
