// Keys stay quick in a long sitting.
import sim
import ../app { App }
import ./errands { Errands, run_errand }
import ./game { Game, right }

// Room for a pointer and a notice, but not for a message, which takes thousands of bytes.
const bytes_for_a_step = 100

// ui.run copies the whole app for every key, so this is what a key costs before it does anything.
fn Game.bytes_to_copy(self) -> Int {
  var kept: App? = none
  bytes = sim.bytes_allocated(() => kept = copy @app)
  expect kept is not none
  bytes
}

test "a long undo history doesn't slow every key down" {
  var game = Game()
  at_first = game.bytes_to_copy()
  game.press(" {right} \rw".repeat(25))
  expect game.bytes_to_copy() <= at_first + 50 * bytes_for_a_step
  expect game.bill_after("u".repeat(49)) == 60 and game.bill_after("u") == 58
}

test "whatever is played in any round, a step adds next to nothing to what each key copies" (
  errands: Errands,
) {
  set_time_limit(300s)

  // Each form is wiped before it's left, so the two games differ only in what they remember.
  var played = Game(), idle = Game()
  for (errand, pick) in errands {
    if errand is :next | :back {
      played.press("w")
      run_errand(edit idle, errand, pick)
    }

    run_errand(edit played, errand, pick)
  }

  played.press("w")
  expect played.bytes_to_copy() <= idle.bytes_to_copy() + (errands.size + 1) * bytes_for_a_step
}
