// Undo, redo and wipe, and the work that each round keeps.
import ../screens { status_on }
import ./game { Game, first_run }

test "undo and redo go through the changes, and a new change ends the redoing" {
  var game = Game()
  expect game.screen_after("u").contains("nothing to undo")
  expect game.bill_after(first_run + " \r") == 48
  expect game.bill_after("w") == 58
  expect game.bill_after("u") == 48 and game.bill_after("u") == 58 and game.bill_after("r") == 48
  expect game.screen_after("or").contains("nothing to redo")
}

test "leaving a telegram keeps the work on it" {
  var game = Game()
  expect game.screen_after("bh\rn").contains("No. 2")
    and game.screen_after("").contains("Codebook 0d")
  expect game.bill_after("b") == 48
  expect game.screen_after("s\r").contains("No. 2")
}

test "a wipe goes to the first word, and keys that change nothing leave what can be redone" {
  var game = Game()
  game.code("the prize marrow")
  coded = game.telegram()
  expect coded.bill() == 56
  expect status_on(game.screen_after("w")) == "A clean form. Press u if you want your codes back."
  expect game.lit_after("") == "dear"
  expect game.bill_after("uu") == 58 and game.lit_after("") == "the"

  plain = game.press("").runs()
  expect game.press("w").runs() == plain and game.press("\t").runs() == plain
  expect game.reply_to("x")
    == "Go to a code tile or to its entry in the codebook, to strike it out."
  expect game.bill_after("r") == 56 and game.telegram() == coded
}
