// Gives the built program, PROGRAM, a tape that's a link. Only there can the runtime add lines of
// its own to standard error.
import exec
import /src/library { Library }
import /src/tape_file
import ./sample_tapes { with_catches }
import ./terminal_driver { start_game }

// Saves a tape of this many catches, and returns its file's name.
fn keep_in(folder: Path, catches: Int) -> Text {
  var library = Library.new(folder)
  _ = library.keep(with_catches(catches))
  tape_file.name_for(library.shelf.entries[0])
}

fn link(target: Str, at: Str) {
  _ = exec.output("ln -sfn -- {exec.any_argument(target)} {exec.any_argument(at)}", timeout: 10s)
}

// Links kept.tape to `target`, and checks that the list shows `text` and all that's said on
// leaving.
fn sit_through(target: Str, text: Str, last_words: Str) {
  link(target, "tapes/kept.tape")
  var game = start_game()
  game.type_until("", "enter play")
  game.type_until("t", text)
  game.quit()
  said = game.last_words()
  if said != last_words { panic("for a link to {target}, it said {said}") }
}

fn main() {
  _ = keep_in("tapes", 1)
  (outside, inside) = (keep_in("other", 2), keep_in("tapes/below", 3))
  for (target, name) in [("..", "up"), (".", "same"), ("../..", "below/top")] {
    link(target, "tapes/{name}")
  }

  // Each way to spell the folder is tried with each way on from there.
  refusal = "Tapes can't be read: access is denied (tapes/kept.tape)"
  here = exec.output("pwd -P", timeout: 10s).trim()
  for start in ["", "./", "same/", "below/../", "{here}/tapes/"] {
    sit_through("{start}below/{inside}", " 600 ", "")
    for way_out in ["../", "up/", "below/top/", "same/../"] {
      for end in ["other/{outside}", "tapes/below/{inside}", "missing"] {
        sit_through("{start}{way_out}{end}", refusal, "feedback: {refusal}\n")
      }
    }
  }

  sit_through("/dev/null", refusal, "feedback: {refusal}\n")
}
