// The header, the legend, the rules and what fits on each screen. The keys are tested in play/.
import ./play/game { Game, by_hand, end, escape, stuttering_seed }
import ./screens { in_one_line }

test "the screen shows the message and the three prices" {
  var game = Game()
  screen = game.screen_after("")
  expect screen.contains("Your bill 58d   Clerk 45d   Postmistress 44d")
  expect screen.contains("dear  child  STOP  the  new  curate")
}

test "a narrow screen still shows the prices" {
  var game = Game((46, 16))
  expect game.screen_after("").contains("Your bill 58d   Clerk 45d   Postmistress 44d")
}

test "from 40 columns up, the three prices and the way to the rules are whole at the desk" {
  set_time_limit(120s)

  // The sixth message costs over 100d, so its prices need more room.
  (seed, keys, prices) = each(
    (stuttering_seed, "", ["Your bill 48d", "Clerk 41d", "Postmistress 40d"]),
    (stuttering_seed, " ", ["Your bill 48d", "Clerk 41d", "Postmistress 40d"]),
    (stuttering_seed, "h", ["Your bill 48d", "Clerk 41d", "Postmistress 40d"]),
    (u32(1), "nnnnn", ["Your bill 129d", "Clerk 97d", "Postmistress 94d"]),
  )
  var game = Game(seed: seed)
  game.press(keys)
  for columns in 40..=90 {
    game.session.resize((columns, 24))
    screen = game.screen_after("")
    expect prices.all(price => screen.contains(price)) and screen.contains("?\u{a0}rules")
  }
}

test "a narrow header wraps, and keeps the wins with help and the seed" {
  var game = Game((30, 24))
  screen = game.screen_after("spp" + escape + escape + by_hand + "s")
  expect in_one_line(screen).starts_with("No. 1 · won 1 (1 with help) · seed 1 ")
}

test "a small screen scrolls to the cursor" {
  var game = Game((30, 12))
  expect game.screen_after("").contains("▼") and not game.screen_after("").contains("vest")
  expect game.lit_after(end) == "vest"
}

test "the legend at the desk has all of its keys, from 64 columns up" {
  var game = Game((each(64, 79, 80), 24))
  screen = game.screen_after("").replace("\u{a0}", " ")
  expect browsing_keys.all(((key, action)) => screen.contains("{key} {action}"))
  expect screen.contains("a opinion") and screen.contains("t teach, for a star")
}

test "the rules and all the keys fit on one screen" {
  var game = Game()
  screen = game.screen_after("?")
  expect screen.contains("Every tile costs a penny") and screen.contains("q       quit")
  expect screen.contains("a       ask the postmistress")
    and screen.contains("t       have her teach")
  expect screen.contains("< >     stretch a code left or right")
  expect screen.contains("cost a star") and screen.contains("sent her price unaided.")
  expect game.screen_after(escape).contains("Message 58d")
}

test "the header says how much less would beat the clerk, from 78 columns up" {
  var game = Game()
  expect game.screen_after("").contains(" 14d less to beat the clerk")
  expect game.screen_after("h\r").contains(" 4d less to beat the clerk")
  expect game.screen_after("s").contains("Message 40d + codebook 8d = 48d, or 4s.")
  expect game.bill_after(escape + "h\r") == game.puzzle().clerks.bill()
  for columns in [80, 78, 77] {
    game.session.resize((columns, 24))
    screen = game.screen_after("")
    expect screen.contains(" 1d less to beat the clerk") == (columns >= 78)
    expect screen.contains("PENNIES FOR THE TELEGRAM") == (columns >= 78)
  }
}

test "an entry ends with a note of what it saves, from 60 columns up" {
  var game = Game((60, 24))
  entry = game.screen_after("h\rh\r").lines().first_where(row => row.contains("ACORN   ="))
  expect entry?.trim().ends_with("3× saves 10d") == true
  game.session.resize((59, 24))
  screen = game.screen_after("")
  expect screen.contains("ACORN   =") and not screen.contains("×")
}
