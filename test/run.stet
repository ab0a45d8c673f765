// Types into the built program, PROGRAM, on a terminal of its own, and checks what it draws.
//
// Keep this to starting, a key or two and quitting. Test whole screens with a ui.Session.
import exec
import tasks
import extra/tui
import ./terminal_driver { start_game, wait_for }

fn main() {
  child = start_game()
  terminal = Exec.stream(child, :input) else panic("it has no terminal")
  var screen = tui.Pane.new(80, 24, 0)
  _ = screen.push("$ feedback\r\n".bytes)
  wait_for(terminal, edit screen, "enter play")
  terminal.add("\r".bytes)
  wait_for(terminal, edit screen, "Score 0")

  // A spark falls only if the game's clock is running.
  wait_for(terminal, edit screen, "✶")
  terminal.add("p".bytes)
  wait_for(terminal, edit screen, "Paused")
  terminal.add("q".bytes)

  // Read to the end, since it can't end while the terminal's buffer is full.
  while tasks.limit_waits(10s, () => terminal.next()) is some(output) { _ = screen.push(output) }
  if not exec.wait_for_end(child) is :exited(0) { panic("it didn't end cleanly") }
  shown = screen.frame(0)
  if shown.text().trim_end() != "$ feedback" or shown.cursor is none {
    panic("it didn't give the screen back, but left {shown.text()}")
  }
}
