// Undo, redo and wipe, and the work that each round keeps.
import ./game { Game, first_run }

test "undo and redo go through the changes, and a new change ends the redoing" {
  var game = Game()
  expect game.screen_after("u").contains("nothing to undo")
  expect game.bill_after(first_run + " \r") == 48
  expect game.bill_after("w") == 58
  expect game.bill_after("u") == 48 and game.bill_after("u") == 58 and game.bill_after("r") == 48
  expect game.screen_after("or").contains("nothing to redo")
}

test "leaving a telegram keeps the work on it" {
  var game = Game()
  expect game.screen_after("bh\rn").contains("No. 2")
    and game.screen_after("").contains("Codebook 0d")
  expect game.bill_after("b") == 48
  expect game.screen_after("s\r").contains("No. 2")
}
