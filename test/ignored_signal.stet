// Starts the built program, PROGRAM, with a signal ignored, as nohup does. The fakes can't do that.
import exec
import tasks
import unix { SignalKind }
import ./terminal_driver { scores_in, start_at_prompt }

fn sit_through(signal: SignalKind) {
  folder = "ignoring-{signal.number}"
  script = "trap '' {signal.number}; exec \"$PROGRAM\" --seed 1 --tapes {folder}"
  var game = start_at_prompt(exec.any_command(["bash", "-c", script]))
  game.type_until("", "enter play")
  game.type_until("\ra", "Score 100")
  game.type_until("p", "Paused")

  _ = Exec.signal(game.child, signal, group: false)
  _ = tasks.sleep(1s)
  if not scores_in("./{folder}").is_empty() { panic("{folder}: it saved the run") }

  // A spark falls only if the run carries on.
  if game.shown().contains("✶") { panic("{folder}: a spark fell before the pause") }
  game.type_until("p", "✶")

  _ = Exec.signal(game.child, :term, group: false)
  game.read_to_end()
  if exec.wait_for_end(game.child) != :killed(SignalKind.term.number) {
    panic("{folder}: it didn't end by SIGTERM")
  }

  scores = scores_in("./{folder}")
  if scores != [100] { panic("{folder}: it left tapes of {scores}") }
  if not game.has_screen_back() { panic("{folder}: it left {game.shown()}") }
  if not game.has_keyboard_back() { panic("{folder}: it didn't give the keyboard back") }
}

fn main() {
  _ = tasks.all(() => sit_through(:hup), () => sit_through(:int))
}
