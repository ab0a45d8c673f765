import system { FakeDisk }
import tasks
import /test/sample_tapes { with_catches }
import ./shelf
import ./tape_file

with Fs, Disk, FileInfo, FileControl = FakeDisk.new()

fn App.wait(edit self, ticks: Int) {
  for _ in 0..ticks { @tick() }
}

test "the demonstration scores and repeats, and doesn't count as the best score" {
  var app = App.new(1)
  app.wait(demo_length - 1)
  expect app.run.score > 0 and app.run.lives == 5
  app.wait(1)
  expect app.mode is :title and app.run.now == 0 and app.best_score() == 0
}

test "nothing moves or turns during a pause" {
  var app = App.new(1)
  app.start_run()
  app.steer(:left)
  app.wait(5)
  app.toggle_pause()
  app.steer(:right)
  app.wait(100)
  app.toggle_pause()
  app.wait(1)
  expect app.run.now == 6 and app.run.trail.figure(0) == floor.Spot { x: -6, y: 0 }
}

test "the best score outlasts its run, and the next run is a new one" {
  var app = App.new(Int.max_value())
  app.start_run()
  first_targets = copy app.run.group.targets
  while app.run.score == 0 {
    app.run.steer_along_route()
    app.tick()
  }

  app.steer(:still)
  app.wait(6000)
  expect app.mode is :over
  app.start_run()
  expect app.best_score() == 100 and app.run.score == 0 and app.run.lives == 5
  expect app.run.group.targets != first_targets
}

test "the tape has the run's steps, and neither its pauses nor the demonstration" {
  var app = App.new(1)
  app.wait(30)
  app.start_run()
  app.steer(:up)
  app.steer(:left)
  app.wait(2)
  app.toggle_pause()
  app.wait(100)
  app.toggle_pause()
  app.steer(:down)
  app.wait(1)
  expect app.tape.moves == [Heading.left, :left, :down].map(heading => game.Move { heading })
  expect game.are_alike(app.tape.picture(3), app.run)
}

// A run's seed tells it from the others, and a later one has a higher seed.
data Kept { score: Int, seed: Int }

fn listed(library: Library) -> List<Kept> {
  library.shelf.entries.map(entry => Kept { score: entry.tape.score, seed: entry.tape.seed })
}

// Each file is decoded once, and then remembered in `seen`.
fn on_disk(edit seen: Map<Text, Kept>) -> List<Kept> {
  Fs.files.keys().map(path => seen.get_or_insert_by(path, () => {
    entry = tape_file.decode(Fs.files[path], shelf.Shelf.new()) else panic("{path} is damaged")
    Kept { score: entry.tape.score, seed: entry.tape.seed }
  }))
}

fn has_or_beats(list: [Kept], run: Kept) -> Bool {
  list.has(run) or list.count(other => (-other.score, other.seed) < (-run.score, run.seed)) >= 10
}

type Groups = Int where 1 <= it <= 2

type Event =
  | run_ends(Groups, is_readable: Bool)
  | list_opens(is_readable: Bool)
  | other_game_saves(Groups)
  | tape_is_removed(u8)
  | disk_fills
  | disk_empties

fn fail_next_read() { Fs.list.answer_next(:failed(:denied)) }

test "whatever happens to the folder, only tapes that are really there keep a run out of it" (
  events: List<Event>,
  is_readable_at_end: Bool,
) {
  set_time_limit(120s)
  run_as_written()
  var other = Library.new("tapes"), app = App.new(1, "tapes")
  var seen = Map<Text, Kept>(), removed = List<Text>()
  for seed in 0..10 { _ = other.keep(with_catches(1, seed)) }
  app.refresh_tapes()

  // `owed` has those of the waiting runs that the folder has never had ten better tapes than.
  var waiting = List<Kept>(), owed = List<Kept>()
  for number, event in events.first_items(12) {
    _ = tasks.sleep(1s)
    before = listed(app.library)
    match event {
      :run_ends(groups, is_readable) => {
        recorded = with_catches(groups, seed: 10 + number)
        waiting.push(Kept { score: recorded.score, seed: recorded.seed })
        owed.push(Kept { score: recorded.score, seed: recorded.seed })
        if not is_readable { fail_next_read() }
        _ = app.library.keep(recorded)
      }
      :list_opens(is_readable) => {
        if not is_readable { fail_next_read() }
        app.open_list()
        if not is_readable { expect listed(app.library) == before }
      }
      :other_game_saves(groups) => _ = other.keep(with_catches(groups, seed: 10 + number))
      :tape_is_removed(which) => {
        path = Fs.files.keys().get(which % 10) else continue
        _ = Fs.files.swap_remove(path)
        removed.push(path)
      }
      :disk_fills => Fs.free_bytes = 0
      :disk_empties => Fs.free_bytes = 1_000_000
    }

    (shown, real) = (listed(app.library), on_disk(edit seen))
    waiting.retain(run => not real.has(run))
    owed.retain(run => not has_or_beats(real, run))
    if event is :run_ends(_, true) | :list_opens(true) {
      expect shown.all(run => real.has(run) or waiting.has(run))
      expect (real + owed).all(run => has_or_beats(shown, run))
    }
  }

  Fs.free_bytes = 1_000_000
  if not is_readable_at_end and app.library.has_waiting_runs() { fail_next_read() }
  app.leave()
  real = on_disk(edit seen)
  expect owed.all(run => has_or_beats(real, run)) and not removed.any(path => Fs.files.has(path))
}
