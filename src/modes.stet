// Three providers that stand between the screen and the terminal when it sets the input mode. A
// call passes through them in the order that they're written here.
//
// They and suspend.stet rely on the order in which std/terminal's screen writes and sets modes.
// That isn't documented, so modes.tests pins it:
// - To take the terminal, it sets `:full_screen`, and writes only if that worked. It does that at
//   the start, and again at each SIGCONT.
// - To give it back, it sets `:full_screen` once more, writes its leaving, and then sets `:normal`.
// - To suspend, it writes its leaving, sets `:stopped`, and then takes the terminal again.
import unix { InputMode, Terminal }
import ./output
import ./stop { Stop }

// After a signal, no call gets through. The game may have been continued in the background, where
// setting a mode would stop it again, and the next provider's write could block. The screen is told
// that it has given the terminal back, which way_out.stet then really does, and that it can't take
// it again, so that it doesn't write over the shell.
pub shared type HeldAfterSignal { current: InputMode = :normal }

pub fn HeldAfterSignal.new() -> HeldAfterSignal { HeldAfterSignal {} }

pub HeldAfterSignal is Terminal {
  forward is_terminal, size, set_exit_sequence, redirect_output, restore_output

  fn set_input_mode(edit self, mode: InputMode) -> Terminal.set_input_mode {
    if Stop.signal() is not none {
      return if mode is :normal { :done(@current) } else { :failed(:busy) }
    }

    outcome = Terminal.set_input_mode(mode)
    if outcome is :done(_) {
      @current = if mode is :stopped { :normal } else { mode }
    }

    outcome
  }
}

// The bytes that leave the screen are still in the backlog when the screen sets `:normal`, so
// they're sent first. Setting a mode can't wait, so this is the game's one write that blocks. It
// comes after the save.
pub data BacklogFirst {}

pub BacklogFirst is Terminal {
  forward is_terminal, size, set_exit_sequence, redirect_output, restore_output

  fn set_input_mode(self, mode: InputMode) -> Terminal.set_input_mode {
    if mode is :normal { Stdout.write(output.take_unsent()) }
    Terminal.set_input_mode(mode)
  }
}

// A game in the background is stopped inside this call, and only a signal that the runtime sees
// gets it out. SIGINT is kept from the runtime while the game plays, so here it's let through.
pub data ShowingSigint {}

pub ShowingSigint is Terminal {
  forward is_terminal, size, set_exit_sequence, redirect_output, restore_output

  fn set_input_mode(self, mode: InputMode) -> Terminal.set_input_mode {
    stop.showing_sigint(() => Terminal.set_input_mode(mode))
  }
}
