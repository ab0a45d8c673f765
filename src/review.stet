// The screens for going back over runs. They open on top of the title or game-over screen, and of
// each other, and closing one brings back the one below as it was left.
import ./playback { Playback }
import ./practice { Practice }
import ./tape { Tape }

pub type Screen = list(chosen: Size) | watching(Playback) | practicing(Practice)

pub type Review { screens: List<Screen> = [] }

pub fn Review.new() -> Review { Review {} }

pub fn Review.is_open(self) -> Bool { not @screens.is_empty() }

// The screen that's shown, if any is open.
pub fn Review.top(self) -> edit Screen? { @screens.last() }

// Every open list now has this many rows, so one below may have lost the row that was chosen.
pub fn Review.open_list(edit self, rows: Size) {
  for edit screen in @screens {
    if edit screen is :list(chosen) and chosen >= rows { chosen = max(rows - 1, 0) }
  }

  @screens.push(:list(0))
}

pub fn Review.watch(edit self, take tape: Frozen<Tape>) { @screens.push(:watching(Playback(tape))) }

// Practices from the picture that's being watched, unless no life is left there. The tape waits
// below, paused at that tick.
pub fn Review.take_over(edit self) {
  edit screen = @top() else return
  if edit screen is :watching(playback) and not playback.run.is_over() {
    playback.pause()
    practice = Practice(playback.tape, playback.run.now)
    @screens.push(:practicing(practice))
  }
}

pub fn Review.go_back(edit self) { _ = @screens.pop() }

pub fn Review.is_moving(self) -> Bool {
  match @top() else return false {
    :list(_) => false
    :watching(playback) => not playback.is_paused
    :practicing(practice) => practice.is_moving()
  }
}

pub fn Review.tick(edit self) {
  edit screen = @top() else return
  match edit screen {
    :list(_) => {}
    :watching(playback) => playback.tick()
    :practicing(practice) => practice.tick()
  }
}
