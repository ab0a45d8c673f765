// feedback
//
// Plays Me and My Feedback on the terminal until the player quits. way_out.stet tells what happens
// from there to the end.
import cli
import io
import settings
import ./app { App }
import ./way_out

// Steer a figure whose delayed copies repeat every move inside nested screens.
data Options {
  seed: Int?,        // start from this seed, to repeat a run
  tapes: cli.File?,  // keep the best runs in this folder
}

Options is cli.Cli { seed as "--seed N", tapes as "--tapes DIR" }

// Returns none if no folder was named and there's no home to look in.
fn tape_folder(options: Options) -> Path? {
  if options.tapes is some(folder) { return folder.path() }
  settings.path("HOME/.local/share/me-and-my-feedback") catch _ { none }
}

pub fn main() -> u8 {
  options = cli.read<Options>("feedback") catch e { return cli.report(e) }
  var app = App.new(options.seed else Random.below(Int.max_value()), tape_folder(options))
  ending = way_out.play_and_leave(edit app) catch e {
    return io.report(1, "feedback: can't use the terminal: {e}")
  }

  match ending {
    :quit => 0
    :interrupted => 130  // as a shell reports Ctrl-C
  }
}
