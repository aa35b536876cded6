// Moving the cursor, and making, reusing, opening and striking out codes.
import ../helpers { run_of }
import ./game { Game, down, end, escape, first_run, left, right, up }

test "the arrows move from tile to tile, and stop at the ends" {
  var game = Game()
  expect game.lit_after(left + up) == "dear"
  expect game.lit_after(right) == "child"
  expect game.lit_after(down) == "yet"
  expect game.lit_after(end + right + down) == "vest"
}

test "a run that's being selected shows its other occurrences, and what it would save" {
  var game = Game()
  screen = game.screen_after(first_run)
  expect screen.contains("STOP [the  new  curate  has  tried  to  sell] your")
  expect screen.contains("bad (the  new  curate  has  tried  to  sell)")
  expect screen.contains("7 tiles in 3 places. A code saves 10d.")
}

test "a run can be selected backward, and Esc changes nothing" {
  var game = Game()
  expect game.lit_after(right + " " + left) == "[dear  child]"
  expect game.lit_after(" " + escape) == "dear"
  expect game.telegram() == game.puzzle().plain
}

test "a code replaces the ticked occurrences, and the bill falls by what was quoted" {
  var game = Game()
  expect game.screen_after(first_run + " ")
    .contains("3 × 6d saved, less 8d to define it: saves 10d")
  expect game.screen_after(right + " ").contains("2 × 6d saved, less 8d to define it: saves 4d")
  expect game.lit_after(right + "\r") == "ACORN"
  screen = game.screen_after("")
  expect screen.contains("Your bill 54d") and screen.contains("bad  the  new  curate")
  expect screen.contains("ACORN   =  the  new  curate  has  tried  to  sell")
  expect game.lit_after(right) == "the" and game.lit_after(right) == "prize"
}

test "the status rows say why one tile, no places or a code's own definition can't be coded" {
  var game = Game()
  expect game.screen_after("  ").contains("two tiles or more")
  expect game.screen_after(right + "  \r").contains("Tick at least one place")
  expect not game.screen_after(" ").contains("Tick at least one place")
  expect game.screen_after("\r\t " + end + " ").contains("A code can't contain itself")
}

test "selecting a whole definition offers the other places for its code" {
  var game = Game()
  game.press(first_run + "  \r")
  expect game.screen_after("\t " + end + " ")
    .contains("1 × 6d saved, and it's already defined: saves 6d")
  expect game.screen_after("\r").contains("Your bill 48d")
}

test "o opens one code tile, and x strikes the code out everywhere" {
  var game = Game()
  screen = game.screen_after(first_run + " " + right + "\r")
  expect screen.contains("ACORN means “the new curate has tried to sell”.")
  expect screen.contains("3× saves 10d")
  expect game.bill_after("o") == 54 and game.lit_after("") == "the"
  expect game.screen_after("o").contains("Only a code tile can be opened.")
  expect game.bill_after("x") == 54
  expect game.bill_after("ux") == 58 and game.telegram() == game.puzzle().plain
  expect game.lit_after(left) == "bad"
  expect game.bill_after("u\tx") == 58
}

test "Enter starts and ends a run as Space does, and Up and Down go from place to place" {
  var game = Game(), spaced = Game()
  ticking = game.screen_after(right.repeat(3) + "\r" + right.repeat(6) + "\r")
  expect ticking == spaced.screen_after(first_run + " ") and ticking.contains("3 of 3 ticked.")
  places = game.telegram().occurrences(run_of("the new curate has tried to sell"))
  expect game.screen_after(down + " ").contains("2 of 3 ticked.")
  expect game.desk().cursor == places[1]
  for (key, place) in [(down, 2), (down, 2), (up, 1), (up, 0)] {
    game.press(key)
    expect game.desk().cursor == places[place]
  }

  expect game.bill_after("\r") == 54 and game.lit_after("") == "ACORN"
  expect game.desk().cursor == places[0]
}

test "the rules can be read in the middle of ticking, and ? goes back to just the same screen" {
  var game = Game()
  ticking = game.press(first_run + " " + right + " ")
  expect ticking.text().contains("2 of 3 ticked.")
  expect game.screen_after("?").contains("How to play")
  expect game.press("?").runs() == ticking.runs()
  expect game.bill_after("\r") == 54
}
