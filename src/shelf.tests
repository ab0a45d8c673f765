import /test/sample_tapes { with_catches }

fn scoring(groups: Int) -> Frozen<Tape> { Frozen.of(with_catches(groups)) }

type Groups = Int where 1 <= it <= 3

test "the ten highest are kept, and the earlier of equals first, whatever the clock says" (
  runs: List<(Groups, u8)>,
) {
  tapes = [scoring(1), scoring(2), scoring(3)]
  var shelf = Shelf.new(), all = List<Entry>()
  for number, (groups, time) in runs {
    ended_at = shelf.end_time(Moment.from_seconds(time))
    entry = Entry { tape: tapes[groups - 1], ended_at, id: -number }
    rank = 1 + all.count(earlier => earlier.tape.score >= entry.tape.score)
    shelf.add(entry)
    all.push(entry)
    expect shelf.rank_of(entry) == if rank <= 10 { rank } else { none }
  }

  best = all.sorted_by(entry => -entry.tape.score).first_items(10).map(entry => entry.id)
  expect shelf.entries.map(entry => entry.id) == best
  expect shelf.best_score() == (all.map(entry => entry.tape.score).max() else 0)
}

test "two runs that end at one moment are both kept, and each only once" {
  var shelf = Shelf.new()
  for id in each([1, 2, 1, 2], [2, 2, 1, 1]) {
    shelf.add(Entry { tape: scoring(1), ended_at: Moment.epoch(), id })
  }

  expect shelf.entries.map(entry => entry.id) == [1, 2]
}
