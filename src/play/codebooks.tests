// Looking at the clerk's codebook and the postmistress's.
import ./game { Game, end, escape, right }

test "the clerk shows the codebook behind his price, and it can't be changed or taken" {
  var game = Game()
  screen = game.screen_after("c")
  expect screen.contains("The clerk's telegram, at 45d") and screen.contains("Your bill 58d")
  expect screen.contains("Message 30d") and screen.contains("Codebook 15d")
  expect game.screen_after("\txw ").contains("Codebook 15d")
  expect game.screen_after(escape).contains("Codebook 0d")
}

test "looking around the clerk's codebook leaves the player's cursor where it was" {
  var game = Game()
  expect game.lit_after(right) == "child"
  expect game.lit_after("c" + right.repeat(2)) == "STOP" and game.lit_after(end) == "vest"
  expect game.lit_after(escape) == "child"
}

test "the postmistress shows her codebook only after the player has sent one" {
  var game = Game()
  expect game.screen_after("p").contains("once you've sent your own")
  expect game.screen_after("spp").contains("The postmistress's telegram, at 44d")
}

test "closing a codebook goes back to where it was opened" {
  close = each(escape, "c", "p")
  var game = Game()
  receipt = game.screen_after("s")
  expect game.screen_after("c").contains("The clerk's telegram")
  expect game.screen_after(close) == receipt
  desk = game.screen_after(escape)
  expect desk.contains("Codebook 0d") and game.screen_after("c" + close) == desk
}

test "in a codebook, the legend says where Esc goes back to" {
  var game = Game()
  expect game.screen_after("nsc").replace("\u{a0}", " ").contains("Esc back to the receipt")
  expect game.screen_after(escape + escape + "c")
    .replace("\u{a0}", " ")
    .contains("Esc back to your own")
}
