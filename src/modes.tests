// If an update of Stet fails these tests, modes.stet and suspend.stet need another look.
import terminal
import ./main

with main

type Call = write | set(InputMode)

shared type Recorder { calls: List<Call> = [], is_in_foreground: Bool = true }

Recorder is Stdout {
  forward flush

  fn write(edit self, _data: [u8]) { @calls.push(:write) }

  fn write_unbuffered(self, _data: [u8], _more_ms: Int) -> Stdout.write_unbuffered {
    panic("the backlog would miss this write")
  }
}

Recorder is Terminal {
  forward is_terminal, size, set_exit_sequence, redirect_output, restore_output

  fn set_input_mode(edit self, mode: InputMode) -> Terminal.set_input_mode {
    @calls.push(:set(mode))
    if @is_in_foreground { Terminal.set_input_mode(mode) } else { :failed(:busy) }
  }
}

test "the screen sets its mode before it writes, and writes before it gives the mode up" {
  run_as_written()
  Signals.after(5s, :cont)
  with Stdout, Terminal = Recorder {} {
    _ = terminal.full_screen(1s, screen => {
      expect replace(edit Terminal.calls, []) == [:set(:full_screen), :write]
      screen.suspend()
      expect replace(edit Terminal.calls, [])
        == [:write, :set(:stopped), :set(:full_screen), :write]
      expect screen.wait_for_resize()
      expect replace(edit Terminal.calls, []) == [:set(:full_screen), :write]
    })

    expect Terminal.calls == [:set(:full_screen), :write, :set(:normal)]
  }
}

test "a screen that can set no mode still writes its leaving, and nothing after" {
  run_as_written()
  with Stdout, Terminal = Recorder {} {
    _ = terminal.full_screen(1s, screen => {
      Terminal.calls = []
      Terminal.is_in_foreground = false
      expect screen.suspend() fails :busy
      expect Terminal.calls == [:write, :set(:stopped), :set(:full_screen)]
      Terminal.is_in_foreground = true
    })
  }
}
