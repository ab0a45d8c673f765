// The tapes that this game knows of: those that were in the folder when it last looked, and its own
// runs that wait to be saved.
import ./folder { Found }
import ./saving { Round }
import ./shelf { Entry, Shelf }
import ./tape { Tape }

// `path` is none if there's no folder to use. The problems are those of the latest attempt.
pub type Library {
  path: Path?,
  pub readonly shelf: Shelf = Shelf.new(),
  waiting_runs: List<Entry> = [],
  read_problem: Text? = none,
  save_problem: Text? = none,
}

pub fn Library.new(take path: Path?) -> Library { Library { path } }

// One line that says what's wrong, if anything is.
pub fn Library.trouble(self) -> Text? {
  if @save_problem is some(problem) { return "Tapes can't be saved: {problem}" }
  "Tapes can't be read: {try @read_problem}"
}

pub fn Library.has_waiting_runs(self) -> Bool { not @waiting_runs.is_empty() }

// Lists the folder's tapes afresh, and tries again to save this game's runs that are waiting.
pub fn Library.refresh(edit self) {
  found = @read()
  @save_listed(found)
}

// The last try for the runs that are waiting, listed or not, as the program ends.
pub fn Library.close(edit self) {
  if not @has_waiting_runs() { return }
  found = @read()
  @save_all(found)
}

// Keeps the tape of a run that has just ended, if it scored and is among the best. Returns its
// rank.
pub fn Library.keep(edit self, tape: Tape) -> Size? {
  found = @read()
  ended_at = @shelf.end_time(Clock.now())
  entry = Entry { tape: Frozen.of(tape), ended_at, id: Random.below(1 << 32) }
  if tape.score > 0 {
    @shelf.add(entry)
    @waiting_runs.push(entry)
  }

  @save_listed(found)
  @shelf.rank_of(entry)
}

fn Library.read(edit self) -> List<Found> {
  // **The list is the folder's,** with this game's runs that wait to be saved, and no others.
  claim if folder.read returned _ {
    (every file in result { @shelf.accounts_for(file.entry) })
      and (every entry in @waiting_runs { @shelf.accounts_for(entry) })
      and every kept in @shelf.entries {
        @waiting_runs.has(kept) or any file in result { file.entry == kept }
      }
  } else {
    identical(@shelf, old @shelf)
  }

  claim every folder.read returned contents { identical(result, contents.tapes) }
  claim identical(@waiting_runs, old @waiting_runs)

  path = @path else return []
  contents = folder.read(path, @shelf) catch e {
    @read_problem = folder.describe(e)
    return []
  }

  @shelf = shelf.best_of(@waiting_runs + folder.entries_in(contents.tapes))
  @read_problem = contents.problem
  contents.tapes
}

// A run that's not on the list waits. The runs that beat it may never be saved, and the tapes that
// do may have left a folder that couldn't be read.
fn Library.save_listed(edit self, take found: List<Found>) {
  var round = Round.new(@path, found)
  for entry in @waiting_by_score() {
    if @shelf.rank_of(entry) is none { round.hold_back(entry) } else { round.save(entry) }
  }

  @end_round(round)
}

fn Library.save_all(edit self, take found: List<Found>) {
  var round = Round.new(@path, found)
  for entry in @waiting_by_score() { round.save(entry) }
  @end_round(round)
}

// The best go first, so that no run is saved only to be pushed out by the next.
fn Library.waiting_by_score(self) -> List<Entry> {
  @waiting_runs.sorted_by(entry => -entry.tape.score)
}

fn Library.end_round(edit self, take round: Round) {
  @waiting_runs = round.waiting_runs
  @save_problem = round.problem
}
