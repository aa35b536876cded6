// Sending a telegram, its stars, and what the postmistress's help costs.
import ../helpers { written }
import ../screens { in_one_line, star_count }
import ./game { Game, by_hand, escape, home, right }

test "the receipt has the bill, the decoded message and the verdict" {
  var game = Game()
  expect game.screen_after("s").contains("He'd have sent it for 13d less.")
  screen = game.screen_after(escape + "h\rh\rs")
  expect screen.contains("A tie with the clerk.") and screen.contains("won 0")
  expect screen.contains("Message 30d + codebook 15d = 45d, or 3s 9d. In plain words it was 58d.")
  expect screen.contains("DEAR CHILD STOP THE NEW CURATE HAS TRIED TO SELL YOUR UNCLE'S TROMBONE")
}

test "the first win in README.md runs as it's shown" {
  var game = Game()
  for (skipped, extra_tiles, bill) in [(3, 6, 48), (4, 2, 46), (4, 2, 44)] {
    expect game.bill_after(right.repeat(skipped) + " " + right.repeat(extra_tiles) + " \r") == bill
  }

  expect written(game.telegram()).cut_text("; ").1
    == "BADGER = yet again STOP; COMET = the prize marrow; ACORN = the new curate has tried to sell"
  receipt = game.screen_after("s")
  expect star_count(receipt) == 3 and receipt.contains("You beat the clerk by 1d, and matched")
  expect game.screen_after("\r").contains("No. 2 ")
}

test "two short codes beat the clerk's long one, and a dearer try later doesn't undo the win" {
  var game = Game()
  expect game.screen_after(by_hand).contains("Press s to send it!")
  screen = game.screen_after("s")
  expect screen.contains("You beat the clerk by 1d, and matched") and screen.contains("won 1")
  later = game.screen_after(escape + "ws")
  expect later.contains("won 1") and later.contains("Won at 44d")
  game.press("q")
  expect game.session.has_quit()
}

test "an unaided bill between the two prices wins two stars" {
  var game = Game()
  expect game.screen_after("n").contains("Clerk 60d   Postmistress 58d")
  for (phrase, bill) in [
    ("without so much as asking STOP", 69),
    ("that dreadful mrs pym has sat on", 65),
    ("poor cousin mabel has run off with", 61),
    ("the prize marrow", 59),
  ] {
    game.code(phrase)
    expect game.bill_after("") == bill
  }

  receipt = game.screen_after("s")
  expect star_count(receipt) == 2 and receipt.contains("won 1 ·") and not receipt.contains("help")
  expect in_one_line(receipt.replace("│", ""))
    .contains("You beat the clerk by 1d! He counts it twice. The postmistress can do better.")
}

test "a helped bill that beats the postmistress earns four stars, and is still a helped win" {
  var game = Game(seed: 329)
  expect game.screen_after("nn").contains("Clerk 57d   Postmistress 55d")
  expect game.screen_after("tt").contains("5 steps are left")
  expect game.bill_after("\r" + "t\r".repeat(4)) == 55 and game.bill_after("h\r") == 54
  receipt = game.screen_after("s")
  expect star_count(receipt) == 4 and receipt.contains("won 1 (1 with help) ·")
  expect in_one_line(receipt.replace("│", ""))
    .contains("You beat the clerk by 3d, and the postmistress too! She offers you his job.")
  expect receipt.contains("The postmistress helped you")
  fourth = game.screen_after("n")
  expect fourth.contains("No. 4 ") and fourth.contains("Codebook 0d")
}

test "p is refused before sending, warns after it, and then costs a star" {
  var game = Game()
  for _ in 0..3 {
    expect game.screen_after("p").contains("once you've sent your own")
  }

  receipt = game.screen_after("s")
  warned = game.screen_after("p")
  expect warned.contains("Press p again to go ahead.") and warned.contains("Decoded at the other")
  expect game.screen_after("p").contains("The postmistress's telegram, at 44d")

  // That bill was sent before she helped.
  expect game.screen_after(escape) == receipt and not receipt.contains("helped")

  screen = game.screen_after(escape + by_hand + "s")
  expect star_count(screen) == 2 and screen.contains("The postmistress helped you")
  expect screen.contains("won 1 (1 with help) ·")
  expect game.screen_after("p").contains("The postmistress's telegram")
  expect game.screen_after(escape) == screen
}

test "any other key calls off a warning that help costs a star, even a key that does nothing" {
  var game = Game()
  between = each(right, escape, "z", "P", "\x10", "a", "nb", "?" + escape, "c" + escape)
  expect game.screen_after("s" + escape + "p" + between + "p").contains("Press p again")
  screen = game.screen_after(by_hand + "s")
  expect star_count(screen) == 3 and screen.contains("won 1 ·") and not screen.contains("help")
}

test "a warning that isn't followed by the same key shows nothing and costs nothing" {
  var game = Game()
  expect game.screen_after("t").contains("Press t again")
  expect game.screen_after(right + "t").contains("Press t again")
  expect star_count(game.screen_after(by_hand + "s")) == 3

  // Nor does a warning for one key let the other go ahead.
  game = Game()
  expect game.screen_after("s" + escape + "tp").contains("Press p again")
  expect game.screen_after("t").contains("Press t again")
  expect star_count(game.screen_after(by_hand + "s")) == 3
}

test "a round stays helped, even if the step wasn't taken, and the next is still unaided" {
  var game = Game()
  expect game.screen_after("tt").contains("3 steps are left")
  game.press(each(escape + "wnb", "\ru", "\rw"))
  expect star_count(game.screen_after(by_hand + "s")) == 2
  expect game.screen_after("\rt").contains("Press t again")
}

test "the postmistress's codebook is free once her price has been sent unaided, and not just reached" {
  var game = Game()
  expect game.screen_after("s" + escape + by_hand + "p").contains("Press p again")
  expect game.screen_after("sp").contains("The postmistress's telegram")
  expect star_count(game.screen_after(escape + escape + "s")) == 3
}

test "the postmistress's steps are free once her price has been sent unaided" {
  var game = Game()
  expect game.screen_after(by_hand + "t").contains("nothing to teach")
  expect game.screen_after("t").contains("nothing to teach")
  expect star_count(game.screen_after("s")) == 3
  expect game.screen_after("p").contains("The postmistress's telegram")
  expect game.bill_after(escape + escape + home + right.repeat(3) + "o") == 50
  screen = game.screen_after("t")
  expect screen.contains("Press Enter to reuse ACORN. It saves 6d. 1 step is left")
  expect screen.contains("STOP [the  new  curate  has  tried  to  sell] your")
  expect screen.count("[the") == 1 and game.bill_after("\r") == 44
  receipt = game.screen_after("s")
  expect star_count(receipt) == 3 and receipt.contains("won 1 ·") and not receipt.contains("help")
}
