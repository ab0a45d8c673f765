import ./floor { Heading }

test "B takes the nearest place ahead, even if its burn came later" {
  burns = [Burn { depth: 0, tick: 3000 }, Burn { depth: 6, tick: 3040 }]
  (tick, place) = each((0, 2880), (2879, 2880), (2880, 2960), (2960, 2880))
  expect next_place(burns, Size(tick)) == place
}

test "with no burns, B does nothing" {
  var playback = Playback(Frozen.of(tape.played(1, 30, _ => :left).0))
  playback.tick()
  playback.jump_to_burn()
  expect playback.run.now == 1 and not playback.is_paused
}

type Control = play | pause | back | ahead | burn

test "a tape shows the run that was played, however it got to a tick" (
  seed: u8,
  turns: [Heading; 6],
  controls: [Control; 12],
) {
  (recorded, seen) = tape.played(seed, 420, run => turns[run.now / 70])
  places = seen.filter_map(run => run.last_burn).map(burn => burn.tick - 20 * burn.depth - 40)
  end = seen.size - 1
  var playback = Playback(Frozen.of(recorded)), tick = 0, is_paused = false
  for control in controls {
    match control {
      :play => {
        playback.tick()
        if not is_paused { tick += 1 }
      }
      :pause => {
        playback.toggle_pause()
        is_paused = not is_paused
      }
      :back => {
        playback.jump_back()
        tick = max(tick - 100, 0)
      }
      :ahead => {
        playback.jump_ahead()
        tick = min(tick + 100, end)
      }
      :burn => {
        playback.jump_to_burn()
        in_order = places.sorted()
        tick = in_order.first_where(place => place > tick) else in_order.first() else tick
      }
    }

    if tick == end { is_paused = true }
    expect game.are_alike(playback.run, seen[tick]) and playback.is_paused == is_paused
  }
}
