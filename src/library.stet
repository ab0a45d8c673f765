// The tapes that this game knows of: its own, and those that it has found in the folder.
import ./folder { Found }
import ./shelf { Entry, Shelf }
import ./tape { Tape }

// `path` is none if there's no folder to use. The problems are those of the latest attempt.
pub type Library {
  path: Path?,
  pub readonly shelf: Shelf = Shelf.new(),
  unsaved: List<Entry> = [],
  read_problem: Text? = none,
  save_problem: Text? = none,
}

pub fn Library.new(take path: Path?) -> Library { Library { path } }

// One line that says what's wrong, if anything is.
pub fn Library.trouble(self) -> Text? {
  if @save_problem is some(problem) { return "Tapes can't be saved: {problem}" }
  "Tapes can't be read: {try @read_problem}"
}

pub fn Library.has_unsaved(self) -> Bool { not @unsaved.is_empty() }

// Takes in the folder's tapes, and tries again to save any of this game's that aren't there.
pub fn Library.refresh(edit self) {
  found = @read()
  @save(found)
}

// Keeps the tape of a run that has just ended, if it scored and is among the best. Returns its
// rank.
pub fn Library.keep(edit self, tape: Tape) -> Size? {
  found = @read()
  ended_at = @shelf.end_time(Clock.now())
  entry = Entry { tape: Frozen.of(tape), ended_at, id: Random.below(1 << 32) }
  if tape.score > 0 {
    @shelf.add(entry)
    @unsaved.push(entry)
  }

  @save(found)
  @shelf.rank_of(entry)
}

fn Library.read(edit self) -> List<Found> {
  // **The list is the folder's,** with this game's runs that wait to be saved, and no others.
  claim if folder.read returned _ {
    (every file in result { @shelf.accounts_for(file.entry) })
      and (every entry in @unsaved { @shelf.accounts_for(entry) })
      and every kept in @shelf.entries {
        @unsaved.has(kept) or any file in result { file.entry == kept }
      }
  } else {
    identical(@shelf, old @shelf)
  }

  path = @path else return []
  contents = folder.read(path, @shelf) catch e { folder.Contents { problem: folder.describe(e) } }

  for file in contents.tapes { @shelf.add(file.entry) }
  @read_problem = contents.problem
  contents.tapes
}

fn Library.save(edit self, found: [Found]) {
  @save_problem = none
  path = @path else {
    @save_problem = "HOME isn't set, so name a folder with --tapes"
    return
  }

  for entry in replace(edit @unsaved, []) {
    if @shelf.rank_of(entry) is none { continue }
    folder.save(path, entry, found) catch e {
      @save_problem = folder.describe(e)
      @unsaved.push(entry)
    }
  }
}
