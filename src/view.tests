// A Session runs the view with no terminal.

const up = "\x1b[A"
const down = "\x1b[B"
const right = "\x1b[C"
const left = "\x1b[D"
const end = "\x1b[F"

type Game { app: App, session: ui.Session }

fn Game.new(size: (Int, Int) = (80, 24)) -> Game {
  Game { app: App(1), session: ui.Session.new(size) }
}

fn Game.press(edit self, keys: Str) -> ignorable tui.Frame {
  @session.send_keys(keys, uses_alt: false)
  edit app = @app
  @session.render((edit provider) => with ui.View = edit provider { show(edit app) })
}

fn Game.screen_after(edit self, keys: Str) -> Text { @press(keys).text() }

fn Game.lit_after(edit self, keys: Str) -> Text { ui.highlighted_text(@press(keys)).trim() }

test "the screen shows the message and the three prices" {
  var game = Game()
  screen = game.screen_after("")
  expect screen.contains("Your bill 58d   Clerk 45d   Postmistress 44d")
  expect screen.contains("dear  child  STOP  the  new  curate")
}

test "the arrows move from tile to tile, and stop at the ends" {
  var game = Game()
  expect game.lit_after(left + up) == "dear"
  expect game.lit_after(right) == "child"
  expect game.lit_after(down) == "yet"
  expect game.lit_after(end + right + down) == "vest"
}

test "a small screen scrolls to the cursor" {
  var game = Game((30, 12))
  expect game.screen_after("").contains("▼") and not game.screen_after("").contains("vest")
  expect game.lit_after(end) == "vest"
}
