// Taking the postmistress's steps.
import ../helpers { counted_bill, written }
import ../screens { in_one_line, marked, quoted_saving, star_count, status_on }
import ./game { Game, coding, end, home, left, right }

// Takes the step that she has just set up, by the key that she names, and checks it against her
// quote. Returns how many steps she said were left.
fn Game.take_her_step(edit self) -> Int {
  screen = @screen_after("")
  said = status_on(screen)
  expect said.starts_with("“Press ") and said.ends_with("says the postmistress.")
  words = said.words().list()
  @expect_saving(if words[1] == "Enter" { "\r" } else { words[1] }, quoted_saving(screen))
  at = words.find("left,") else panic("she didn't say how many steps are left: {said}")
  words[at - 3].to_int() else panic("the steps have no number: {said}")
}

// Asks for her steps and takes them, until she has none. Returns what she said of each.
fn Game.take_her_steps(edit self) -> ignorable List<Text> {
  var sayings = List<Text>(), counts = List<Int>()
  while not @screen_after("t").contains("nothing to teach") {
    sayings.push(status_on(@screen_after("")))
    counts.push(@take_her_step())
  }

  expect counts == List.filled_by(counts.size, taken => counts.size - taken)
  expect counted_bill(@telegram()) <= counted_bill(@puzzle().hers)
  sayings
}

test "t warns, and then three steps lead from the clerk's price to the postmistress's, for two stars" {
  var game = Game()
  game.press("h\rh\r")
  before = game.desk()
  expect game.screen_after("t").contains("costs a star. Press t again to go ahead.")
  expect game.desk().mode is :browsing and game.desk().cursor == before.cursor

  expect game.take_her_steps().map(said => said.cut_text(" left").0) == [
    "“Press x to strike out BADGER. It costs 3d. 3 steps are",
    "“Press Enter to make BADGER. It saves 2d. 2 steps are",
    "“Press Enter to make COMET. It saves 2d. 1 step is",
  ]
  after = game.telegram()
  expect after.bill() == 44 and after.entries[0] == before.telegram.entries[0]
  expect written(after).contains("= yet again STOP")
    and written(after).contains("= the prize marrow")
  screen = game.screen_after("s")
  expect star_count(screen) == 2 and screen.contains("The postmistress helped you")
  expect screen.contains("won 1 (1 with help) ·")
}

test "the postmistress keeps the higher of two codes for the same words, and never strikes it out" {
  var game = Game()
  select = home + right.repeat(13) + " " + right.repeat(2) + " "
  game.press(select + right + " " + right + " \r")
  game.press(end + left.repeat(5) + " " + right + " " + right + " \r")
  game.press(end + left.repeat(4) + " " + right + " \r")
  expect written(game.telegram())
    .ends_with("BADGER = yet again; ACORN = yet again STOP; COMET = BADGER STOP")
  screen = game.screen_after("a")
  expect screen.contains("Your bill 62d") and screen.contains("You lack 2 of my phrases")
  expect marked(screen, "✓") == "ACORN" and marked(screen, "✗") == "BADGER COMET"
  game.press("t")
  expect not game.take_her_steps().any(said => said.contains("strike out ACORN"))
  expect game.bill_after("") == 44
}

test "the postmistress has a tile opened if it's in the wrong place" {
  // She has a code for "the shame", but not in every place that this one is put.
  var game = Game(seed: 735)
  game.press(coding(22, 2) + "t")
  expect game.take_her_steps()
    .any(said => said.contains("Press o to open this ACORN. It costs 1d."))
}

test "in the sixth round, the postmistress's marks and all that she says fit on the screen" {
  var game = Game()
  expect game.bill_after("nnnnn" + "h\r".repeat(8)) == 97
  screen = game.screen_after("a")
  expect marked(screen, "✓") == "DODO ELM COMET"
  expect marked(screen, "✗") == "HERON FIG GROG BADGER ACORN"
  expect status_on(screen)
    == "“You lack 6 of my phrases,” says the postmistress. She marks your codes: 3 to keep, and 5 to strike."
  expect status_on(game.screen_after("t")).ends_with("unless you beat her price.")
  sayings = game.take_her_steps()
  for name in ["DODO", "ELM", "COMET"] {
    expect not sayings.any(said => said.contains("strike out {name}"))
  }

  expect game.bill_after("") <= 94
}

test "at 40 columns, the warning for t is whole, and so are a step's key, quote and count" {
  var game = Game((40, 24))
  game.press("h\rh\r")
  expect in_one_line(game.screen_after("t")).contains("a star. Press t again to go ahead.")
  expect in_one_line(game.screen_after("t"))
    .contains("Press x to strike out BADGER. It costs 3d. 3 steps are left")
}
