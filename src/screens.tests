import ./player { new_player }

test "the title's instructions fit in 80 columns" {
  var player = new_player()
  expect instructions.all(((_, _, words)) => player.screen().contains(words))
}
