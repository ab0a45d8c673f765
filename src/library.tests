import file_details
import io
import system { FakeDisk }
import /test/sample_tapes { with_catches }
import ./tape_file

with Fs, Disk, FileInfo, FileControl = FakeDisk.new()

fn opened() -> Library {
  var library = Library.new("home/tapes")
  library.refresh()
  library
}

fn Library.scores(self) -> List<Int> { @shelf.entries.map(entry => Int(entry.tape.score)) }

fn Library.ids(self) -> List<Int> { @shelf.entries.map(entry => entry.id) }

fn Library.keep_runs(edit self, catches: [Int]) {
  for groups in catches { _ = @keep(with_catches(groups)) }
}

test "a missing folder is made, and a later game finds the tapes there" {
  run_as_written()
  var library = opened()
  expect Fs.is_folder("home/tapes") and library.trouble() is none
  library.keep_runs([1, 0, 2, 1])
  expect opened().shelf == library.shelf and library.scores() == [300, 100, 100]
  expect Fs.files.size == 3
}

test "a tape that's pushed out is removed, and one that doesn't rank isn't saved" {
  run_as_written()
  Fs.files["home/tapes/notes.txt"] = copy "mine".bytes
  var library = opened()
  library.keep_runs([1; 10])
  ten = Fs.files.keys()
  expect library.keep(with_catches(1)) is none and Fs.files.keys() == ten

  latest = tape_file.name_for(library.shelf.entries[9])
  expect library.keep(with_catches(2)) == 1 and not Fs.files.has("home/tapes/{latest}")
  expect Fs.files.size == 11 and Fs.files.has("home/tapes/notes.txt")
  expect opened().shelf == library.shelf and library.trouble() is none
}

test "a run is ranked among the tapes of another game that's open" {
  run_as_written()
  var first = opened(), second = opened()
  expect first.keep(with_catches(1)) == 1 and second.keep(with_catches(1)) == 2
  expect first.keep(with_catches(2)) == 1
  second.refresh()
  expect second.shelf == first.shelf and first.scores() == [300, 100, 100]
}

test "a damaged tape is reported and left as it is, while the others come and go" {
  run_as_written()
  var library = opened()
  library.keep_runs([1, 2])
  name = tape_file.name_for(library.shelf.entries[1])
  cut = copy io.read("home/tapes/{name}")[..50]
  io.save("home/tapes/{name}", cut)

  var later = opened()
  expect later.scores() == [300] and later.trouble() == "Tapes can't be read: {name} is damaged"
  later.keep_runs(List.filled(9, 2) + [3])
  expect opened().scores() == [600] + List.filled(9, 300) and io.read("home/tapes/{name}") == cut

  // The game that played it still has it, until it next reads the folder.
  expect library.scores() == [300, 100]
  library.refresh()
  expect library.shelf == opened().shelf
}

test "a link that stays in the folder is followed, however it's spelled" {
  run_as_written()
  var library = opened()
  library.keep_runs([1])
  io.make_folders("home/tapes/old")
  io.rename("home/tapes/{tape_file.name_for(library.shelf.entries[0])}", "home/tapes/old/one")
  target: Path = match each(0..3) {
    0 => "old/one"
    1 => "./old/../old//one"
    else => "/here//home/tapes/old/one"
  }

  file_details.make_symlink(target, "home/tapes/kept.tape")
  expect opened().scores() == [100] and opened().trouble() is none
}

test "a link to itself is reported" {
  run_as_written()
  io.make_folders("home/tapes")
  file_details.make_symlink("kept.tape", "home/tapes/kept.tape")
  expect opened().trouble() is some(line) and line.ends_with("invalid (home/tapes/kept.tape)")
}

test "a tape that can't be saved is listed, and is saved once it can be" {
  run_as_written()
  var library = opened()
  Fs.free_bytes = 0
  library.keep_runs([1, 2])
  expect library.scores() == [300, 100] and opened().scores().is_empty()
  expect library.trouble() is some(line)
    and line.starts_with("Tapes can't be saved: the disk is full")

  Fs.free_bytes = 1_000_000
  library.refresh()
  expect library.trouble() is none and opened().shelf == library.shelf
}

test "of the runs that wait to be saved, only the ten best are, once they can be" {
  run_as_written()
  var library = opened()
  Fs.free_bytes = 0
  library.keep_runs(List.filled(10, 1) + [2, 2])
  Fs.free_bytes = 1_000_000
  library.close()
  expect Fs.files.size == 10 and opened().scores() == [300, 300] + List.filled(8, 100)
}

test "a run that only unread tapes beat waits for a read, and is saved if the last one fails" {
  run_as_written()
  var library = opened()
  library.keep_runs([2; 10])
  Fs.list.answer_next(:failed(:denied))
  expect library.keep(with_catches(1)) is none and Fs.files.size == 10

  is_readable = each(true, false)
  if not is_readable { Fs.list.answer_next(:failed(:denied)) }
  library.close()
  expect not library.has_waiting_runs() and Fs.files.size == if is_readable { 10 } else { 11 }
}

test "a save that fails at any point is made good by the next attempt, and only once" {
  run_as_written()
  var library = opened()
  library.keep_runs([1; 10])
  Fs.failing_changes = [Fs.changes_tried + each(0..12)]
  library.keep_runs([2])
  Fs.failing_changes = []
  library.refresh()
  Disk.restart(each(0..3))
  expect library.trouble() is none and opened().shelf == library.shelf
  expect library.scores() == [300] + List.filled(9, 100)
}

test "a power cut loses at most the tape that was being saved" {
  run_as_written()
  var library = opened()
  library.keep_runs([1; 10])
  before = library.ids()
  Disk.power_loss_after = each(0..12)
  library.keep_runs([2])
  Disk.restart(each(0..6))
  later = opened()
  expect later.trouble() is none
  expect later.ids() == library.ids() or (later.ids() == before and library.trouble() is not none)
}

test "with no folder, this sitting's tapes are listed" {
  var library = Library.new(none)
  library.keep_runs([1])
  expect library.scores() == [100] and Fs.files.is_empty()
  expect library.trouble() is some(line) and line.starts_with("Tapes can't be saved")
}
