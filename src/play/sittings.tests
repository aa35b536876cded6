// Rules that have to hold through any sitting, whatever is played.
import ../helpers { counted_bill, written }
import ../screens { board_rows, tiles_on }
import ../telegram { Telegram }
import ./errands { Errands, run_errand }
import ./game { Game, down, end, escape, home, left, right, stuttering_seed, up }

table Press     | keys: Text {
  up            | up
  down          | down
  left          | left
  right         | right
  far_right     | right.repeat(5)
  home          | home
  end           | end
  tab           | "\t"
  space         | " "
  enter         | "\r"
  escape        | escape
  short_run     | " " + right + " "
  short_code    | " " + right + " \r"
  take_hint     | "h\r"
  hint          | "h"
  opinion       | "a"
  teach         | "t"
  take_step     | "tt\r"
  open          | "o"
  strike        | "x"
  stretch_left  | "<"
  stretch_right | ">"
  undo          | "u"
  redo          | "r"
  wipe          | "w"
  send          | "s"
  next          | "n"
  back          | "b"
  clerks_book   | "c"
  her_book      | "p"
  help          | "?"
}

type Presses = List<Press> where it.size <= 40

// What the player has done with one message, as the test expects it to be.
type Work { now: Telegram, past: List<Telegram> = [], future: List<Telegram> = [] }

test "no keys on any screen can change the message or lose the cursor" (
  seed: u32?,
  presses: Presses,
  size: (u8, u8),
) {
  set_time_limit(300s)
  var game = Game((size.0 % 100, size.1 % 30), seed else stuttering_seed)
  for press in presses {
    game.press(press.keys)
    expect game.telegram().read_back() == game.puzzle().plain.original
    expect game.telegram().places().has(game.desk().cursor)
  }

  for _ in 0..2 * presses.size { game.app.act(:undo) }
  expect game.telegram() == game.puzzle().plain
}

test "prices and quotes on the screen are true, and each round keeps its own work and history" (
  seed: u32?,
  errands: Errands,
) {
  set_time_limit(300s)
  var game = Game(seed: seed else stuttering_seed), current = 0
  var works: List<Work> = [Work { now: game.puzzle().plain }]
  for (errand, pick) in errands {
    run_errand(edit game, errand, pick)
    if errand is :next { current += 1 }
    if errand is :back and current > 0 { current -= 1 }
    if current == works.size { works.push(Work { now: game.puzzle().plain }) }

    edit work = works[current]
    match errand {
      :undo => if work.past.pop() is some(earlier) {
        work.future.push(replace(edit work.now, earlier))
      }
      :redo => if work.future.pop() is some(later) { work.past.push(replace(edit work.now, later)) }
      :next | :back | :send => {}
      :short_code | :long_code | :take_hint | :open | :strike | :stretch | :wipe => {
        changed = if errand is :wipe { game.puzzle().plain } else { game.telegram() }
        if changed != work.now {
          work.past.push(replace(edit work.now, changed))
          work.future.clear()
        }
      }
    }

    expect game.telegram() == work.now
    (clerks, hers) = (counted_bill(game.puzzle().clerks), counted_bill(game.puzzle().hers))
    prices = "Your bill {counted_bill(work.now)}d   Clerk {clerks}d   Postmistress {hers}d"
    screen = game.screen_after("")
    expect screen.contains(prices) and screen.contains("No. {current + 1} ")
  }
}

test "the board shows just the telegram that's paid for, whether it's the player's or a rival's" (
  seed: u32?,
  errands: Errands,
) {
  set_time_limit(300s)
  var game = Game(seed: seed else stuttering_seed)
  for (errand, pick) in errands { run_errand(edit game, errand, pick) }

  game.session.resize((1500, 40))
  puzzle = game.puzzle()
  own = game.screen_after("")
  expect tiles_on(own) == written(game.telegram())

  // Only the header and a heading come before the tiles, and for a rival the banner.
  expect board_rows(own)[0] == 3
  for (keys, rivals) in [(Text("c"), puzzle.clerks), (escape + "sp", puzzle.hers)] {
    var screen = game.screen_after(keys)
    if screen.contains("Press p again") { screen = game.screen_after("p") }
    expect tiles_on(screen) == written(rivals) and board_rows(screen)[0] == 4
    expect screen.contains("telegram, at {counted_bill(rivals)}d")
  }
}
