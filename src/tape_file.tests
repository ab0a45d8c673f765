import codec
import /test/sample_tapes { with_catches }

fn entry_of(take tape: Tape) -> Entry {
  Entry { tape: Frozen.of(tape), ended_at: Moment.from_seconds(1_800_000_000), id: 7 }
}

fn holding(entry: Entry) -> Shelf {
  var shelf = Shelf.new()
  shelf.add(entry)
  shelf
}

test "a tape is read back as it was saved, whether its run was lost or left" {
  entry = entry_of(each(tape.ring_walk(2), with_catches(1), tape.with_swaps().0))
  known = each(Shelf.new(), holding(entry), holding(entry_of(with_catches(2))))
  expect decode(encode(entry), known) == entry
}

test "a file is damaged if it's cut short, added to, or has any byte changed" {
  entry = entry_of(with_catches(1))
  known = each(Shelf.new(), holding(entry))
  whole = encode(entry)
  expect decode(whole + [0], known) is none
  for at in 0..whole.size {
    expect decode(whole[..at], known) is none
    var changed = copy whole
    changed[at] ^= 1 << (at % 8)
    expect decode(changed, known) is none
  }
}

test "a file with a good checksum is damaged if it isn't the run that it says" {
  saved = saved_form(entry_of(tape.ring_walk(2)))
  wrong = each(
    Saved { ..saved, score: 27_100 },
    Saved { ..saved, seed: 3 },
    Saved { ..saved, headings: saved.headings + [:still] },
    Saved { ..saved, headings: [], score: 0 },
  )
  expect decode(with_checksum(bytes.encode(wrong)), Shelf.new()) is none
}

test "a file is damaged if it has a swap that no player could have made" {
  saved = saved_form(entry_of(tape.with_swaps().0))
  swaps: List<Size> = each([100, 200, 401], [200, 200, 401], [401, 200], [200, 401, 9000])
  expect saved.swaps == [200, 401]
  expect decode(with_checksum(bytes.encode(Saved { ..saved, swaps })), Shelf.new()) is none
}

test "a file that was saved before there were swaps is still read" {
  hex = concat([
    "85ba42d85dbf85e9eceef11864071e00809828176506017840c0d344c0d344c0d344c0d344c0d344c0d344c0d3",
    "44c0d344c0d344c0d344c0d344c0d344c0d344c0d344c0d344c0d344c0d344c0d344c0d344c0d344c00655c0ac",
    "84c0ac84c0ac84c0d344c0d344c0d344c0d344c0d344c0d344c0d344c0d344c0d344c0d344c03afec03afec03a",
    "fec03afec03afec03afec03afec03afec03afec03afec03afec03afec03afec03afec0d344c0d344c0d344c0d3",
    "44c0d344c0d344c06348c06348c06348c06348c06348c06348c06348c06348c06348c063485c3ec4ae",
  ])

  contents = codec.from_hex(hex) else panic("it's hex")
  entry = entry_of(with_catches(1))
  expect decode(contents, each(Shelf.new(), holding(entry))) == entry
}
