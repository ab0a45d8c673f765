fn entry_of(take tape: Tape) -> Entry {
  Entry { tape: Frozen.of(tape), ended_at: Moment.from_seconds(1_800_000_000), id: 7 }
}

fn holding(entry: Entry) -> Shelf {
  var shelf = Shelf.new()
  shelf.add(entry)
  shelf
}

test "a tape is read back as it was saved, whether its run was lost or left" {
  entry = entry_of(each(tape.ring_walk(2), tape.with_catches(1)))
  known = each(Shelf.new(), holding(entry), holding(entry_of(tape.with_catches(2))))
  expect decode(encode(entry), known) == entry
}

test "a file is damaged if it's cut short, added to, or has any byte changed" {
  entry = entry_of(tape.with_catches(1))
  known = each(Shelf.new(), holding(entry))
  whole = encode(entry)
  expect decode(whole + [0], known) is none
  for at in 0..whole.size {
    expect decode(whole[..at], known) is none
    var changed = copy whole
    changed[at] ^= 1 << (at % 8)
    expect decode(changed, known) is none
  }
}

test "a file with a good checksum is damaged if it isn't the run that it says" {
  saved = saved_form(entry_of(tape.ring_walk(2)))
  wrong = each(
    Saved { ..saved, score: 27_100 },
    Saved { ..saved, seed: 3 },
    Saved { ..saved, headings: saved.headings + [:still] },
    Saved { ..saved, headings: [], score: 0 },
  )
  expect decode(with_checksum(bytes.encode(wrong)), Shelf.new()) is none
}
