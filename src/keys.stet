// What each key does.
import extra/term_ui as ui
import extra/tui { Key }
import ./app { App }
import ./floor { Heading }

table steering(key: Key) -> Heading? {
  :up or :char('w') or :char('k')    => :up
  :down or :char('s') or :char('j')  => :down
  :left or :char('a') or :char('h')  => :left
  :right or :char('d') or :char('l') => :right
  :char(' ')                         => :still
  else                               => none
}

pub fn handle(edit state: App) {
  ui.intercept_keys(event => match event {
    :key(:char(letter), :plain) => press(edit state, :char(letter.lower_ascii()))
    :key(key, :plain) => press(edit state, key)
    else => false
  })
}

// Returns whether the key means anything.
fn press(edit state: App, key: Key) -> Bool {
  if key is :char('q') {
    ui.quit()
    return true
  }

  if state.review.is_open() {
    press_in_review(edit state, key)
  } else {
    press_in_game(edit state, key)
  }
}

fn press_in_game(edit state: App, key: Key) -> Bool {
  match key {
    :char('p') | :escape => state.toggle_pause()
    :char('n') => state.ask_for_swap()
    :char('t') if state.mode is :title | :over => state.open_list()
    :char('r') if state.mode is :over => state.review.watch(Frozen.of(state.tape))
    // Space doesn't start a run, since a player who has just lost may still be pressing it.
    :enter => if state.mode is :title | :over { state.start_run() } else { state.toggle_pause() }
    else => state.steer(steering(key) else return false)
  }

  true
}

fn press_in_review(edit state: App, key: Key) -> Bool {
  // **Watching and practice change nothing else.** Opening the list reads the folder again.
  claim key is :char('t') or state.has_only_reviewed(old state)

  edit screen = state.review.top() else return false
  entries = state.library.shelf.entries
  match edit screen {
    :list(chosen) => match key {
      :escape => state.review.go_back()
      :enter => if entries.get(chosen) is some(entry) { state.review.watch(entry.tape) }
      _ if steering(key) is some(:up) => if chosen > 0 { chosen -= 1 }
      _ if steering(key) is some(:down) => if chosen + 1 < entries.size { chosen += 1 }
      else => return false
    }
    :watching(playback) => match key {
      :escape => state.review.go_back()
      :enter => state.review.take_over()
      :char('p') | :char(' ') => playback.toggle_pause()
      :char('b') => playback.jump_to_burn()
      _ if steering(key) is some(:left) => playback.jump_back()
      _ if steering(key) is some(:right) => playback.jump_ahead()
      else => return false
    }
    :practicing(practice) => match key {
      :char('r') => state.review.go_back()
      :char('n') => practice.ask_for_swap()
      :char('t') if practice.run.is_over() => state.open_list()
      :enter if practice.run.is_over() => practice.try_again()
      :char('p') | :escape | :enter => practice.toggle_pause()
      else => practice.steer(steering(key) else return false)
    }
  }

  true
}
