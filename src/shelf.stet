// The ten best tapes, in order.
import ./tape { Tape }

const capacity = 10

// `id` is random, and tells apart runs that two games end at the same moment.
pub data Entry { tape: Frozen<Tape>, ended_at: Moment, id: Int }

// Every game that shares a folder puts its tapes in this same order.
pub fn Entry.outranks(self, other: Entry) -> Bool {
  claim if @tape.score != other.tape.score { result == (@tape.score > other.tape.score) }
  claim if @tape.score == other.tape.score and @ended_at != other.ended_at {
    result == (@ended_at < other.ended_at)
  }

  if @tape.score != other.tape.score { return @tape.score > other.tape.score }
  if @ended_at != other.ended_at { return @ended_at < other.ended_at }
  @id < other.id
}

pub fn Entry.is_same_run(self, other: Entry) -> Bool {
  @tape.score == other.tape.score and @ended_at == other.ended_at and @id == other.id
}

pub type Shelf { pub readonly entries: List<Entry> }
  claim @entries.size <= 10
  claim every later in 0..@entries.size {
    every earlier in 0..later { @entries[earlier].outranks(@entries[later]) }
  }

// Whether this run is here, or else ten better ones are.
pub spec fn Shelf.accounts_for(self, entry: Entry) -> Bool {
  (any kept in @entries { kept.is_same_run(entry) }) or @has_ten_better_than(entry)
}

pub spec fn Shelf.has_ten_better_than(self, entry: Entry) -> Bool {
  @entries.size == 10 and every kept in @entries { kept.outranks(entry) }
}

pub fn Shelf.new() -> Shelf { Shelf { entries: [] } }

pub fn Shelf.best_score(self) -> Size { @entries.first()?.tape.score else 0 }

// The best has rank 1.
pub fn Shelf.rank_of(self, entry: Entry) -> Size? {
  1 + try @entries.find_where(kept => kept.is_same_run(entry))
}

pub fn Shelf.turns_away(self, entry: Entry) -> Bool {
  claim result == @has_ten_better_than(entry)

  @entries.get(capacity - 1) is some(last) and last.outranks(entry)
}

// Puts an entry in its place, unless it's there already or isn't among the best.
pub fn Shelf.add(edit self, take entry: Entry) {
  // **None of the ten best is lost.** A run only leaves, or is turned away, for ten better ones.
  claim @accounts_for(old entry)
  claim every other: Entry {
    if (old self).accounts_for(other) { @accounts_for(other) }
  }

  claim every kept in @entries { (old @entries).has(kept) or kept == old entry }

  if @rank_of(entry) is not none { return }
  place = @entries.find_where(kept => entry.outranks(kept)) else @entries.size
  @entries.insert(place, entry)
  @entries.truncate(capacity)
}

pub fn best_of(entries: [Entry]) -> Shelf {
  claim every entry in entries { result.accounts_for(entry) }
  claim every kept in result.entries { entries.has(kept) }

  var best = Shelf.new()
  for entry in entries { best.add(entry) }
  best
}

// When to say that a run has just ended. That's after every run here, even if the clock has been
// put back.
pub fn Shelf.end_time(self, now: Moment) -> Moment {
  var time = now
  for kept in @entries { time = max(time, kept.ended_at + 1us) }
  time
}
