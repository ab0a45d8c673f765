// One round of saving the runs that wait, after a read of the folder. Each run ends up in the
// folder, waiting for another round, or given up, which takes ten better tapes in the folder.
import ./folder { Found }
import ./shelf { Entry, Shelf }

// `in_folder` has the best of the tapes that were `found`, and of those that this round has saved.
pub type Round {
  path: Path?,
  found: List<Found>,
  in_folder: Shelf,
  pub readonly waiting_runs: List<Entry> = [],
  pub readonly problem: Text?,
}

const no_folder = "HOME isn't set, so name a folder with --tapes"

pub fn Round.new(take path: Path?, take found: List<Found>) -> Round {
  in_folder = shelf.best_of(folder.entries_in(found))
  Round { problem: if path is none { no_folder } else { none }, path, found, in_folder }
}

fn Round.gives_up(self, entry: Entry) -> Bool { @in_folder.turns_away(entry) }

// Leaves a run for another round.
pub fn Round.hold_back(edit self, entry: Entry) {
  if not @gives_up(entry) { @waiting_runs.push(entry) }
}

// A run that can't be saved is held back.
pub fn Round.save(edit self, entry: Entry) {
  if @gives_up(entry) { return }
  path = @path else return @hold_back(entry)
  folder.save(path, entry, @found) catch e {
    @problem = folder.describe(e)
    return @hold_back(entry)
  }

  @in_folder.add(entry)
}
