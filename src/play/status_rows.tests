// What the status rows say of the tile at the cursor.
import ../helpers { written }
import ../screens { status_on }
import ./game { Game, down, end, home, left, right }

test "on a plain word, the status rows say what can be done next" {
  var game = Game()
  expect game.screen_after("").contains("press Space on its first tile")
  expect game.screen_after("h\r" + home).contains("Press Space to start another run")
}

test "the status rows name < and > on a code tile, and only there" {
  var game = Game()
  game.code("the prize marrow yet again STOP")
  game.code("yet again")
  expect status_on(game.screen_after(""))
    == "BADGER wastes 1d. x strikes it out, o opens this tile, < > stretch it. BADGER means “yet again”."
  expect not game.screen_after(right).contains("< >")
    and not game.screen_after("\t").contains("< >")
  expect game.screen_after(right.repeat(5)).contains("< > stretch")
  game.session.resize((40, 24))
  expect game.screen_after("").contains("< > stretch")
  expect not game.screen_after("c" + right.repeat(3)).contains("< >")
}

test "in a definition, the status rows name the code to strike out and the code to stretch" {
  var game = Game()
  game.code("the prize marrow yet again STOP")
  game.code("yet again")
  expect game.bill_after("") == 56
  expect status_on(game.screen_after("\t" + down + end + left))
    == "ACORN saves 2d. x strikes out ACORN, o opens this tile, < > stretch BADGER. BADGER means “yet again”."
  expect game.bill_after(">") == 55
  expect game.bill_after("ux") == 58
  expect written(game.telegram()).cut_text("; ").1 == "BADGER = yet again"
}

test "a code's meaning is still shown if the codes to strike out and stretch don't fit in one row" {
  var game = Game()
  game.code("yet again")
  game.press(" " + right + " \r")
  expect status_on(game.screen_after("\t" + down + home))
    == "BADGER saves nothing. x strikes out BADGER, o opens this tile, < > stretch ACORN. ACORN means “yet again”."
}
