// The postmistress's opinion, and the marks that she leaves on the codebook.
import ../screens { marked }
import ./game { Game, by_hand, down, escape, home, right }

test "the postmistress's opinion marks each code, counts the phrases that are lacking, and is free" {
  var game = Game()
  expect game.screen_after("a").contains("You lack 3 of my phrases")
  screen = game.screen_after("h\rh\ra")
  expect screen.contains("Your bill 45d") and screen.contains("You lack 2 of my phrases")
  expect marked(screen, "✓") == "ACORN" and marked(screen, "✗") == "BADGER"
  expect screen.contains("✓ keep  ✗ strike")
  expect marked(game.screen_after(right + down + "\t"), "✓") == "ACORN"
  expect not game.screen_after("u").contains("✓") and not game.screen_after("r").contains("✓")

  receipt = game.screen_after("w" + by_hand + "s")
  expect receipt.contains("★★★ ") and receipt.contains("won 1 ·")
}

test "the postmistress's marks stay through keys that leave the telegram alone, at any width" {
  var game = Game((each(40, 80), 24))
  game.press("h\rh\ra")
  keys = each(" " + right + " " + escape, "h", "r", home + "ox", "nb", "s" + escape, "c" + escape)
  screen = game.screen_after(keys + "\t")
  expect marked(screen, "✓") == "ACORN" and marked(screen, "✗") == "BADGER"
  expect not game.screen_after("c").contains("✓") and not game.screen_after("cn").contains("✓")
}

test "the postmistress's marks go with any change to the telegram" {
  var game = Game()
  expect game.lit_after("h\rh\ru" + home + right.repeat(3)) == "ACORN"
  expect game.screen_after("a").contains("✓")
  expect not game.screen_after(each("h\r", "o", "x", "w", "u", "r")).contains("✓")
}

test "at her price, the postmistress has no opinion to give" {
  var game = Game()
  screen = game.screen_after(by_hand + "a")
  expect screen.contains("nothing to teach") and not screen.contains("✓")
}
