// Types into the built program, PROGRAM, on a terminal of its own, and checks what it draws.
//
// Keep this to starting, a key or two and quitting. Test whole screens with a ui.Session.
import ./terminal_driver { start_game }

fn main() {
  var game = start_game()
  game.type_until("", "enter play")
  game.type_until("\r", "Score 0")

  // A spark falls only if the game's clock is running.
  game.type_until("", "✶")
  game.type_until("p", "Paused")
  game.quit()
  if not game.has_screen_back() {
    panic("it didn't give the screen back, but left {game.shown()}")
  }
}
