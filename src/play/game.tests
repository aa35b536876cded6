// Plays the game by its keys, with no terminal. The other files in this folder each test one
// subject with it.
import extra/term_ui as ui
import extra/tui
import ../app { App }
import ../desk { Desk }
import ../helpers { counted_bill, run_of }
import ../puzzle { Puzzle }
import ../screens { status_on }
import ../telegram { Telegram }
import ../view

pub const up = "\x1b[A"
pub const down = "\x1b[B"
pub const right = "\x1b[C"
pub const left = "\x1b[D"
pub const escape = "\x1b"
pub const home = "\x1b[H"
pub const end = "\x1b[F"

// From the start of seed 1's first message, these keys select "the new curate has tried to sell",
// which comes three times.
pub const first_run = right.repeat(3) + " " + right.repeat(6)

// Moves the cursor from the start of the message to a tile, and codes a run there.
pub fn coding(start: Int, size: Int) -> Text {
  home + right.repeat(start) + " " + right.repeat(size - 1) + " \r"
}

// In that same message, these keys code "the new curate has tried to sell", "yet again STOP" and
// "the prize marrow", for the postmistress's 44d.
pub const by_hand = coding(3, 7) + coding(7, 3) + coding(11, 3)

// The first message of this seed says "do come" four times running, and later five times.
pub const stuttering_seed: u32 = 6

// These keys select the first "do come do come".
pub const start_of_stutter = right.repeat(2) + " " + right.repeat(3)

pub data Game { app: App, session: ui.Session }

pub fn Game.new(size: (Int, Int) = (80, 24), seed: u32 = 1) -> Game {
  Game { app: App(seed), session: ui.Session.new(size) }
}

pub fn Game.desk(self) -> Desk { @app.round().desk }

pub fn Game.telegram(self) -> Telegram { @desk().telegram }

pub fn Game.puzzle(self) -> Puzzle { @app.round().puzzle.value }

pub fn Game.press(edit self, keys: Str) -> ignorable tui.Frame {
  @session.send_keys(keys, uses_alt: false)
  edit app = @app
  @session.render((edit provider) => with ui.View = edit provider { view.show(edit app) })
}

pub fn Game.screen_after(edit self, keys: Str) -> Text { @press(keys).text() }

// What the cursor is on.
pub fn Game.lit_after(edit self, keys: Str) -> Text { ui.highlighted_text(@press(keys)).trim() }

pub fn Game.bill_after(edit self, keys: Str) -> Int {
  @press(keys)
  @telegram().bill()
}

// Presses a key that should change nothing, and returns what the status rows say to it.
pub fn Game.reply_to(edit self, key: Str) -> Text {
  var before = @desk()
  said = status_on(@screen_after(key))
  before.notice = @desk().notice
  expect @desk() == before
  said
}

// Presses a key that should take this much off the bill.
pub fn Game.expect_saving(edit self, key: Str, saving: Int) {
  before = counted_bill(@telegram())
  @press(key)
  expect counted_bill(@telegram()) == before - saving
}

// Puts the cursor on a tile of the message, counting from 0 among those with this label.
pub fn Game.go_to(edit self, label: Str, nth: Size = 0) {
  if @desk().cursor.line is :entry(_) { @press("\t") }
  message = @telegram().message
  starts = List.filled_by(message.size, at => at).filter(start => message[start].label() == label)
  expect @lit_after(home + right.repeat(starts[nth])) == label
}

// Codes a phrase of the message in all of its places.
pub fn Game.code(edit self, phrase: Str) {
  run = run_of(phrase)
  @press(coding(@telegram().occurrences(run)[0].start, run.size))
}
