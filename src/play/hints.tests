// The clerk's hints, and what he says when he has none.
import ../screens { quoted_saving, star_count, status_on }
import ./game { Game, by_hand, end, left, right, stuttering_seed }

const no_hint = "“Making, reusing or striking out a code won't save a penny."
const worth_a_try = "< and > are worth a try. Then try the postmistress, with a or t,”"

test "each hint saves what the clerk says, and taking them all comes to his price" {
  var game = Game(), bill = 58
  while game.screen_after("h").cut_text("you'll save ") is (_, some(rest)) {
    quoted = rest.cut('d').0.to_int() else panic("the hint has no number")
    expect game.bill_after(if game.desk().mode is :choosing(_) { "\r" } else { "x" })
      == bill - quoted
    bill -= quoted
  }

  expect bill == 45 and game.telegram() == game.puzzle().clerks
}

test "a hint may be to strike out a code" {
  var game = Game()
  expect game.bill_after("h\rh\r") == 45
  expect game.bill_after(end + " " + left + " \r") == 47
  expect game.screen_after("h").contains("with x, and you'll save 2d")
  expect game.bill_after("x") == 45
}

test "a hint on a stutter counts the four places that fit, and not the seven that there are" {
  var game = Game(seed: stuttering_seed)
  screen = game.screen_after("h")
  expect screen.contains("Code this in 4 places, and you'll save 7d.")
  expect screen.contains("dearest  STOP [do  come  do  come][do  come  do  come] STOP")
  expect game.screen_after(left).contains("4 of 7 ticked.")
  expect game.bill_after("\r") == 48 - 7
  expect game.screen_after("").contains("dearest  STOP  ACORN  ACORN  STOP")
  expect game.screen_after("").contains("STOP  ACORN  ACORN  do  come  STOP")
}

test "a hint whose ticks are changed is quoted again" {
  var game = Game(seed: stuttering_seed)
  screen = game.screen_after("h" + right + " ")
  expect screen.contains("3 × 3d saved, less 5d to define it: saves 4d")
  expect not screen.contains("you'll save")
  expect game.bill_after("\r") == 48 - 4
}

test "with no hint to give, the clerk points to the postmistress, or at her price to sending" {
  var game = Game()
  expect game.screen_after("h\rh\rh").contains("try the postmistress, with a or t")
  screen = game.screen_after("w" + by_hand + "h")
  expect status_on(screen).contains("won't save a penny. Press s to send it")
  expect not screen.contains("postmistress")
}

test "with no hint to give, the clerk doesn't rule out the stretch that would win" {
  var game = Game()
  for phrase in ["the new curate has tried to", "yet again STOP", "the prize marrow"] {
    game.code(phrase)
  }

  expect game.bill_after("") == 46
  expect game.reply_to("h") == "{no_hint} {worth_a_try} says the clerk, and shrugs."
  game.go_to("ACORN")
  expect game.bill_after(">") == 44
  expect game.reply_to("h") == "{no_hint} Press s to send it,” says the clerk, and shrugs."
  expect star_count(game.screen_after("s")) == 3
}

test "once his own hints run out, the clerk points to < and > and to the postmistress" {
  var game = Game()
  for saving in [10, 3] {
    expect quoted_saving(game.screen_after("h")) == saving
    game.expect_saving("\r", saving)
  }

  expect game.bill_after("") == 45
  expect game.reply_to("h") == "{no_hint} {worth_a_try} says the clerk, and shrugs."
}
