// Stretching a code with < and >.
import ../helpers { written }
import ../screens { decoded_on, marked, star_count, status_on, tiles_on }
import ./game { Game, right, stuttering_seed }

test "> stretches a code that stopped a word short, in one step for undo and redo" {
  var game = Game()
  game.code("the new curate has tried to")
  game.go_to("ACORN", 1)
  short = game.screen_after("")
  expect short.contains("Your bill 50d")
  screen = game.screen_after(">")
  expect status_on(screen)
    == "The stretch saves 2d. ACORN now means “the new curate has tried to sell”."
  expect screen.contains("Your bill 48d")
  (message, codebook) = written(game.telegram()).cut_text("; ")
  expect not message.contains("sell") and codebook == "ACORN = the new curate has tried to sell"

  stretched = game.telegram()
  expect game.screen_after("u") == short
  expect game.bill_after("r") == 48 and game.telegram() == stretched
}

test "the cursor stays on its code tile, through stretches to either side and their undoing" {
  var game = Game(), whole = Game()
  game.code("curate has")
  game.go_to("ACORN", 2)
  before = game.desk()
  expect before.telegram.bill() == 58
  for (key, bill) in [("<", 56), ("<", 54), (">", 52), (">", 50), (">", 48)] {
    expect game.bill_after(key) == bill and game.lit_after("") == "ACORN"
    expect game.telegram().message.find_last_where(tile => tile.is_code(0))
      == game.desk().cursor.start
  }

  whole.code("the new curate has tried to sell")
  expect game.telegram() == whole.telegram()
  game.press("uuuuu")
  expect game.telegram() == before.telegram and game.desk().cursor == before.cursor
}

test "a code that's stretched over another is listed below it" {
  var game = Game()
  game.code("the new curate")
  game.code("has tried to sell")
  expect game.bill_after("") == 52
  game.go_to("ACORN")
  screen = game.screen_after(">")
  expect screen.contains("Your bill 50d") and screen.contains("1× wastes 2d")
  expect status_on(screen).ends_with("ACORN now means “the new curate has tried to sell”.")
  game.session.resize((1500, 40))
  expect tiles_on(game.screen_after(""))
    .ends_with("; BADGER = has tried to sell; ACORN = the new curate BADGER")
  expect game.bill_after("\tx") == 48
}

test "in a definition, it's the code at the cursor that's stretched" {
  var game = Game()
  game.code("the prize marrow yet again STOP")
  game.code("yet again")
  expect game.bill_after("") == 56 and game.lit_after("\t" + right.repeat(5)) == "BADGER"
  expect status_on(game.screen_after(">"))
    == "The stretch saves 1d. BADGER now means “yet again STOP”."
  expect written(game.telegram())
    .ends_with("; BADGER = yet again STOP; ACORN = the prize marrow BADGER")
  expect game.bill_after("") == 55
  expect game.reply_to(">") == "There's no tile to the right of this BADGER."
  expect game.bill_after("u") == 56
}

test "a stretch needs a code and a tile beside it, and may save nothing" {
  var game = Game()
  expect game.reply_to(each("<", ">")) == "Only a code tile can be stretched."
  game.code("dear child")
  expect game.bill_after("") == 60
  expect game.reply_to("<") == "There's no tile to the left of this ACORN."
  expect status_on(game.screen_after(">"))
    == "The stretch saves nothing. ACORN now means “dear child STOP”."
  expect game.bill_after("") == 60
}

test "a stretch that's refused says why, and leaves the marks and what can be redone" {
  var game = Game()
  game.code("the new curate has tried to sell")
  game.press("oua")
  expect game.reply_to(">")
    == "Not every ACORN has “your” to its right. One in the message doesn't."
  expect marked(game.screen_after(""), "✓") == "ACORN" and game.bill_after("r") == 54

  game = Game()
  game.code("the prize marrow yet again")
  game.code("yet again")
  expect game.reply_to(">")
    == "Not every BADGER has “STOP” to its right. One in ACORN's definition doesn't."

  game = Game(seed: stuttering_seed)
  game.press("h\r")
  expect game.reply_to(">")
    == "ACORN can't be stretched over ACORN, since no code may contain itself."
}

test "a stretch that would leave a second name goes ahead once that code is struck out" {
  var game = Game()
  game.code("the new curate")
  game.press(" " + right + " \r")
  expect game.lit_after("\t" + right.repeat(3)) == "ACORN"
  expect game.reply_to(">")
    == "That would leave BADGER as just another name for ACORN. Strike BADGER out first."
  expect game.screen_after("x>").contains("ACORN now means “the new curate has”.")
}

test "a stretch clears the postmistress's marks, and costs no star" {
  var game = Game()
  game.code("the new curate has tried to")
  expect marked(game.screen_after("a"), "✗") == "ACORN"
  screen = game.screen_after(">")
  expect not screen.contains("✗") and not screen.contains("✓")
  expect marked(game.screen_after("a"), "✓") == "ACORN"
  game.code("yet again STOP")
  game.code("the prize marrow")
  receipt = game.screen_after("s")
  expect receipt.contains("= 44d") and star_count(receipt) == 3 and receipt.contains("won 1 ·")

  var plain = Game()
  expect decoded_on(receipt) == decoded_on(plain.screen_after("s"))
}

test "< and > do nothing while selecting or ticking, or in a rival's codebook" {
  var game = Game()
  game.code("curate has")
  game.press(
    each(" ", " " + right, " " + right + " ", "c" + right.repeat(3), "spp" + right.repeat(3))
  )
  expect game.app.desk_on_show().tile() is :code(_) or game.desk().mode is :selecting(_)
  before = copy game.app
  screen = game.screen_after("")
  expect game.screen_after(each("<", ">")) == screen and game.app == before
}
