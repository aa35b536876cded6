// Random play, for the tests that check a rule through a whole sitting.
import ../helpers { counted_bill }
import ../screens { quoted_saving }
import ./game { Game, escape, left, right }

// A whole job at the desk, since single random keys seldom add up to one.
pub type Errand =
  | short_code
  | long_code
  | take_hint
  | open
  | strike
  | stretch
  | wipe
  | undo
  | redo
  | next
  | back
  | send

pub type Errands = List<(Errand, u8)> where it.size <= 16

// Ends a selection, ticks or unticks another place if `pick` is odd, and makes the move if it can.
fn code_selection(edit game: Game, pick: u8) {
  game.press(" ")
  if game.desk().mode is :choosing(_) and pick % 2 == 1 { game.press(right + " ") }
  if game.desk().mode is :choosing(choice) and not choice.move().places.is_empty() {
    game.expect_saving("\r", quoted_saving(game.screen_after("")))
  } else {
    game.press(escape)
  }
}

// Starts and ends at the desk, with nothing selected.
pub fn run_errand(edit game: Game, errand: Errand, pick: u8) {
  match errand {
    :short_code | :long_code => {
      extra_tiles = if errand is :short_code { 1 } else { 3 }
      game.press(
        (if pick % 3 == 0 { left } else { right }).repeat(pick % 8)
          + " "
          + right.repeat(extra_tiles)
      )
      code_selection(edit game, pick)
    }
    :take_hint => if game.screen_after("h").contains("you'll save") {
      key = if game.desk().mode is :choosing(_) { "\r" } else { "x" }
      game.expect_saving(key, quoted_saving(game.screen_after("")))
    }
    :strike => {
      screen = game.screen_after(if pick % 2 == 1 { "\t" } else { escape })
      if screen.contains("x strikes") { game.expect_saving("x", -quoted_saving(screen)) }
    }
    :stretch => {
      before = counted_bill(game.telegram())
      screen = game.screen_after(if pick % 2 == 0 { "<" } else { ">" })
      saving = if screen.contains("The stretch saves") { quoted_saving(screen) } else { 0 }
      expect counted_bill(game.telegram()) == before - saving
    }
    :open => _ = game.press("o")
    :wipe => _ = game.press("w")
    :undo => _ = game.press("u")
    :redo => _ = game.press("r")
    :next => _ = game.press("n")
    :back => _ = game.press("b")
    :send => _ = game.press("s" + escape)
  }
}
