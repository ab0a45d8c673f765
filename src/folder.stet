// The folder that holds the tapes, with a file for each.
//
// Games share it without a lock. A file appears whole and never changes, and it's removed only by a
// game that has seen ten better ones there, so no order of events can lose one of the ten best.
part links

import cores
import file_details
import io
import system
import tasks
import ./shelf { Entry, Shelf }
import ./tape_file

// How long a disk that doesn't answer may hold up the game, at each attempt.
const patience = 5s

// Works on the folder without letting a signal interrupt that, or a mount that has hung freeze the
// game for good.
fn patiently<R: Owned>(folder: Path, work: concurrent fn() -> R fails io.Error) -> R {
  tasks.uncanceled(patience, () => cores.without_blocking(work)) catch cores.Interrupted(_) {
    fail io.error(folder, :busy)
  }
}

pub data Found { name: Text, entry: Entry }

pub fn entries_in(found: [Found]) -> List<Entry> { found.map(file => file.entry) }

// `problem` says what was wrong with the first file that had to be left out.
pub data Contents { tapes: List<Found> = [], problem: Text? = none }

// Makes the folder if it's missing. Tapes that are `known` are only checked for damage.
pub fn read(folder: Path, known: Shelf) -> Contents {
  var contents = Contents {}
  for file in patiently(folder, () => read_files(folder)) {
    if file.bytes is some(bytes) and tape_file.decode(bytes, known) is some(entry) {
      contents.tapes.push(Found { name: file.name, entry })
    } else if contents.problem is none {
      contents.problem = file.problem else "{file.name} is damaged"
    }
  }

  contents
}

data File { name: Text, bytes: List<u8>? = none, problem: Text? = none }

// If another game swaps a tape for a better one meanwhile, this could miss both, so it starts
// again.
fn read_files(folder: Path) -> List<File> {
  claim never uses files except [files.read, io.make_folders]

  loop {
    names = tape_names(folder)
    opened = io.Folder.open_to_read(folder)
    files = names.map(name => read_file(folder, opened, name))
    if tape_names(folder) == names { return files }
  }
}

fn tape_names(folder: Path) -> List<Text> {
  names = io.list_names(folder) catch io.Error { reason: :missing, .. } {
    io.make_folders(folder)
    return []
  }

  names.filter(name => tape_file.is_tape_name(name))
}

fn read_file(folder: Path, opened: io.Folder, name: Str) -> File {
  path: Path = "{folder}/{name}"
  bytes = {
    if leads_outside(folder, opened, name) { fail io.error(path, :denied) }
    io.read(path)
  } catch e {
    return File { name, problem: describe(e) }
  }

  File { name, bytes }
}

// The reason comes first, since the screen may cut off a long path.
pub fn describe(error: io.Error) -> Text { "{error.reason} ({error.path})" }

// Saves a tape, and removes any that it pushes out. `found` is what the folder held just before.
pub fn save(folder: Path, entry: Entry, found: [Found]) {
  patiently(folder, () => add_tape(folder, entry, found))
}

fn add_tape(folder: Path, entry: Entry, found: [Found]) {
  // **Nothing is overwritten,** and nothing is removed until the new tape is safe.
  claim never uses files except [io.make_folders, io.save_new, io.sync, remove_if_beaten]
  claim before remove_if_beaten(_, _, _) { io.save_new returned _ or io.sync returned _ }

  // A tape is only measured against those in the folder.
  claim before remove_if_beaten(_, _, rivals) {
    every rival in rivals.entries {
      rival == entry or any file in found { file.entry == rival }
    }
  }

  io.make_folders(folder)

  // An earlier attempt may have written the file before it failed.
  if found.any(file => file.entry.is_same_run(entry)) {
    io.sync(folder)
  } else {
    io.save_new("{folder}/{tape_file.name_for(entry)}", tape_file.encode(entry))
  }

  best = shelf.best_of([entry] + entries_in(found))
  for file in found { remove_if_beaten(folder, file, best) }
}

fn remove_if_beaten(folder: Path, file: Found, best: Shelf) {
  proved require best.accounts_for(file.entry)

  // **A tape is only removed for ten better ones.**
  claim before io.remove(_, _) { best.has_ten_better_than(file.entry) }
  claim never uses files except [io.remove]

  if best.rank_of(file.entry) is not none { return }

  // One that can't be removed isn't listed anyway, and the next save tries again.
  io.remove("{folder}/{file.name}") catch _ {}
}
