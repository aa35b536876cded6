import colors { ColorSupport }
import ./helpers { counted_bill, written }
import ./play/errands { Errands, run_errand }
import ./play/game {
  Game, by_hand, down, end, escape, first_run, home, left, right, start_of_stutter, stuttering_seed,
  up,
}
import ./screens {
  Look, as_shown, board_rows, has_paired_brackets, in_one_line, looks_on, standing_out, tiles_on,
}
import ./telegram { Telegram }

test "the screen shows the message and the three prices" {
  var game = Game()
  screen = game.screen_after("")
  expect screen.contains("Your bill 58d   Clerk 45d   Postmistress 44d")
  expect screen.contains("dear  child  STOP  the  new  curate")
}

test "a narrow screen still shows the prices" {
  var game = Game((46, 16))
  expect game.screen_after("").contains("Your bill 58d   Clerk 45d   Postmistress 44d")
}

test "from 40 columns up, the three prices and the way to the rules are whole at the desk" {
  set_time_limit(120s)

  // The sixth message costs over 100d, so its prices need more room.
  (seed, keys, prices) = each(
    (stuttering_seed, "", ["Your bill 48d", "Clerk 41d", "Postmistress 40d"]),
    (stuttering_seed, " ", ["Your bill 48d", "Clerk 41d", "Postmistress 40d"]),
    (stuttering_seed, "h", ["Your bill 48d", "Clerk 41d", "Postmistress 40d"]),
    (u32(1), "nnnnn", ["Your bill 129d", "Clerk 97d", "Postmistress 94d"]),
  )
  var game = Game(seed: seed)
  game.press(keys)
  for columns in 40..=90 {
    game.session.resize((columns, 24))
    screen = game.screen_after("")
    expect prices.all(price => screen.contains(price)) and screen.contains("?\u{a0}rules")
  }
}

test "a small screen scrolls to the cursor" {
  var game = Game((30, 12))
  expect game.screen_after("").contains("▼") and not game.screen_after("").contains("vest")
  expect game.lit_after(end) == "vest"
}

test "undo and redo go through the changes, and a new change ends the redoing" {
  var game = Game()
  expect game.screen_after("u").contains("nothing to undo")
  expect game.bill_after(first_run + " \r") == 48
  expect game.bill_after("w") == 58
  expect game.bill_after("u") == 48 and game.bill_after("u") == 58 and game.bill_after("r") == 48
  expect game.screen_after("or").contains("nothing to redo")
}

test "leaving a telegram keeps the work on it" {
  var game = Game()
  expect game.screen_after("bh\rn").contains("No. 2")
    and game.screen_after("").contains("Codebook 0d")
  expect game.bill_after("b") == 48
  expect game.screen_after("s\r").contains("No. 2")
}

test "the rules and all the keys fit on one screen" {
  var game = Game()
  screen = game.screen_after("?")
  expect screen.contains("Every tile costs a penny") and screen.contains("q       quit")
  expect screen.contains("a       ask the postmistress")
    and screen.contains("t       have her teach")
  expect screen.contains("< >     stretch a code left or right")
  expect screen.contains("cost a star") and screen.contains("sent her price unaided.")
  expect game.screen_after(escape).contains("Message 58d")
}

test "the legend at the desk has all of its keys, from 64 columns up" {
  var game = Game((each(64, 79, 80), 24))
  screen = game.screen_after("").replace("\u{a0}", " ")
  expect browsing_keys.all(((key, action)) => screen.contains("{key} {action}"))
  expect screen.contains("a opinion") and screen.contains("t teach, for a star")
}

test "a narrow header wraps, and keeps the wins with help and the seed" {
  var game = Game((30, 24))
  screen = game.screen_after("spp" + escape + escape + by_hand + "s")
  expect in_one_line(screen).starts_with("No. 1 · won 1 (1 with help) · seed 1 ")
}

fn Game.looks_after(edit self, keys: Str, palette: ColorSupport) -> List<Look> {
  looks_on(as_shown(@press(keys), palette))
}

test "with 16 colors, a run that's being selected stands out, as does one of the ticked places" {
  var game = Game()
  expect standing_out(game.looks_after(right.repeat(3) + " " + right.repeat(2), :ansi16))
    == "the new curate"
  expect standing_out(game.looks_after(" ", :ansi16)) == "the new curate"
  expect game.screen_after("").contains("3 of 3 ticked.")
}

test "with 16 colors, the cursor stands out on every tile, and no code looks like a word" {
  var game = Game()
  game.press(by_hand + home)
  telegram = game.telegram()
  for place in telegram.places() {
    looks = game.looks_after("", :ansi16)
    expect standing_out(looks) == telegram.tiles(place.line)[place.start].label()
    sorts = looks
      .filter(look => not look.style.reverse)
      .group_by(look => look.label is "ACORN" | "BADGER" | "COMET")
    papers = sorts[false].map(word => word.background())
    expect not sorts[true].any(code => papers.has(code.background()))
    game.press(right)
  }
}

// These keys go on to the place in the middle of the first stutter, which overlaps two ticked ones.
const between_ticks = start_of_stutter + " " + right

test "without color, the ticked places that overlap the cursor's still look ticked" {
  var game = Game(seed: stuttering_seed)
  looks = game.looks_after(between_ticks, :no_color)
  words = looks.map(look => look.label)
  expect words[..11].join(" ") == "dearest STOP do come do come do come do come STOP"
  expect words.last_items(5).join(" ") == "do come STOP love auntie"
  for at in [2, 3, 8, 9] {
    expect looks.last_items(5).all(left_alone => left_alone.style != looks[at].style)
  }

  expect has_paired_brackets(game.screen_after(""))
  expect game.bill_after("\r") == 41 and game.telegram().use_count(0) == 4
}

test "they look like plain words once the cursor's place is ticked instead" {
  var game = Game(seed: stuttering_seed)
  looks = game.looks_after(between_ticks + " ", :no_color)
  for at in [2, 3, 8, 9] { expect looks[at].style == looks[0].style }
  expect game.bill_after("\r") == 44 and game.telegram().use_count(0) == 3
}

table Press     | keys: Text {
  up            | up
  down          | down
  left          | left
  right         | right
  far_right     | right.repeat(5)
  home          | home
  end           | end
  tab           | "\t"
  space         | " "
  enter         | "\r"
  escape        | escape
  short_run     | " " + right + " "
  short_code    | " " + right + " \r"
  take_hint     | "h\r"
  hint          | "h"
  opinion       | "a"
  teach         | "t"
  take_step     | "tt\r"
  open          | "o"
  strike        | "x"
  stretch_left  | "<"
  stretch_right | ">"
  undo          | "u"
  redo          | "r"
  wipe          | "w"
  send          | "s"
  next          | "n"
  back          | "b"
  clerks_book   | "c"
  record_book   | "p"
  help          | "?"
}

type Presses = List<Press> where it.size <= 40

test "no keys on any screen can change the message or lose the cursor" (
  seed: u32?,
  presses: Presses,
  size: (u8, u8),
) {
  set_time_limit(300s)
  var game = Game((size.0 % 100, size.1 % 30), seed else stuttering_seed)
  for press in presses {
    game.press(press.keys)
    expect game.telegram().read_back() == game.puzzle().plain.original
    expect game.telegram().places().has(game.desk().cursor)
  }

  for _ in 0..2 * presses.size { game.app.act(:undo) }
  expect game.telegram() == game.puzzle().plain
}

// What the player has done with one message, as the test expects it to be.
type Work { now: Telegram, past: List<Telegram> = [], future: List<Telegram> = [] }

test "prices and quotes on the screen are true, and each round keeps its own work and history" (
  seed: u32?,
  errands: Errands,
) {
  set_time_limit(300s)
  var game = Game(seed: seed else stuttering_seed), current = 0
  var works: List<Work> = [Work { now: game.puzzle().plain }]
  for (errand, pick) in errands {
    run_errand(edit game, errand, pick)
    if errand is :next { current += 1 }
    if errand is :back and current > 0 { current -= 1 }
    if current == works.size { works.push(Work { now: game.puzzle().plain }) }

    edit work = works[current]
    match errand {
      :undo => if work.past.pop() is some(earlier) {
        work.future.push(replace(edit work.now, earlier))
      }
      :redo => if work.future.pop() is some(later) { work.past.push(replace(edit work.now, later)) }
      :next | :back | :send => {}
      :short_code | :long_code | :take_hint | :open | :strike | :stretch | :wipe => {
        changed = if errand is :wipe { game.puzzle().plain } else { game.telegram() }
        if changed != work.now {
          work.past.push(replace(edit work.now, changed))
          work.future.clear()
        }
      }
    }

    expect game.telegram() == work.now
    (clerks, record) = (counted_bill(game.puzzle().clerks), counted_bill(game.puzzle().record))
    prices = "Your bill {counted_bill(work.now)}d   Clerk {clerks}d   Postmistress {record}d"
    screen = game.screen_after("")
    expect screen.contains(prices) and screen.contains("No. {current + 1} ")
  }
}

test "the board shows just the telegram that's paid for, whether it's the player's or a rival's" (
  seed: u32?,
  errands: Errands,
) {
  set_time_limit(300s)
  var game = Game(seed: seed else stuttering_seed)
  for (errand, pick) in errands { run_errand(edit game, errand, pick) }

  game.session.resize((1500, 40))
  puzzle = game.puzzle()
  own = game.screen_after("")
  expect tiles_on(own) == written(game.telegram())

  // Only the header and a heading come before the tiles, and for a rival the banner.
  expect board_rows(own)[0] == 3
  for (keys, rivals) in [(Text("c"), puzzle.clerks), (escape + "sp", puzzle.record)] {
    var screen = game.screen_after(keys)
    if screen.contains("Press p again") { screen = game.screen_after("p") }
    expect tiles_on(screen) == written(rivals) and board_rows(screen)[0] == 4
    expect screen.contains("telegram, at {counted_bill(rivals)}d")
  }
}
