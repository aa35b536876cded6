// Selecting and ticking a run whose occurrences overlap.
import ../helpers { Ticks }
import ../screens { has_paired_brackets, in_one_line }
import ../telegram { Place }
import ./game { Game, left, right, start_of_stutter, stuttering_seed }

// These keys select the middle "do come do come" of the first stutter, which overlaps both others.
const middle_of_stutter = right.repeat(4) + " " + right.repeat(3)

test "a run that overlaps itself is quoted only for the places that fit" {
  var game = Game(seed: stuttering_seed)
  expect game.screen_after(middle_of_stutter).contains("4 tiles in 3 places. A code saves 4d.")
  screen = game.screen_after(" ")
  expect screen.contains("STOP  do  come [do  come  do  come] do  come  STOP")
  expect screen.contains("STOP [do  come  do  come][do  come")
  expect screen.contains("3 × 3d saved, less 5d to define it: saves 4d")
  expect screen.contains("3 of 7 ticked.")
  expect game.bill_after("\r") == 44
  expect game.screen_after("").contains("STOP  do  come  ACORN  do  come  STOP")
  expect game.screen_after("").contains("STOP  ACORN  ACORN  do  come  STOP")
}

test "ticking a place unticks those that it overlaps, and Enter replaces just what's ticked" {
  var game = Game(seed: stuttering_seed)
  blocked = game.screen_after(middle_of_stutter + " " + left)
  expect blocked.contains("This place overlaps a ticked one") and blocked.contains("saves 4d")
  expect game.lit_after("") == "(do  come  do  come)"

  // The first place takes over from the middle one, which makes room for the third.
  moved = game.screen_after(" ")
  expect moved.contains("STOP [do  come  do  come](do  come  do  come) STOP")
  expect moved.contains("3 of 7 ticked.")
  expect game.screen_after(right + right + " ")
    .contains("4 × 3d saved, less 5d to define it: saves 7d")

  // In the second stutter, one place takes over from two.
  expect game.screen_after(right + right + " ")
    .contains("3 × 3d saved, less 5d to define it: saves 4d")
  expect game.bill_after("\r") == 44
  expect game.screen_after("").contains("dearest  STOP  ACORN  ACORN  STOP")
  expect game.screen_after("").contains("STOP  do  come  ACORN  do  come  do  come  STOP")
}

test "Enter on a place that's blocked leaves it alone, and goes to the first new tile" {
  var game = Game(seed: stuttering_seed)
  expect game.bill_after(middle_of_stutter + " " + right + "\r") == 44
  expect game.screen_after("").contains("STOP  do  come  ACORN  do  come  STOP")
  expect game.lit_after("") == "ACORN" and game.lit_after(left) == "come"
}

test "brackets pair up where occurrences overlap, and every place can still be ticked" {
  var game = Game(seed: stuttering_seed)
  selected = game.screen_after(start_of_stutter)
  expect selected.contains("STOP [do  come  do  come](do  come  do  come) STOP")
  expect has_paired_brackets(selected) and has_paired_brackets(game.screen_after(" "))

  var visited = List<Place>()
  for _ in 0..7 {
    visited.push_unique(game.desk().cursor)
    var looks = List<Text>()
    for _ in 0..2 {
      expect has_paired_brackets(game.screen_after(" "))
      looks.push(in_one_line(game.lit_after("")))
    }

    expect looks.sorted() == ["(do come do come)", "[do come do come]"]
    expect has_paired_brackets(game.screen_after(right))
  }

  expect visited.size == 7
}

test "brackets pair up for any run in a stutter, whatever is ticked" (
  start: u8,
  extra_tiles: u8,
  ticks: Ticks,
) {
  set_time_limit(120s)
  var game = Game(seed: stuttering_seed)
  keys = right.repeat(start % 10) + " " + right.repeat(1 + extra_tiles % 6)
  expect has_paired_brackets(game.screen_after(keys))
  game.press(" ")
  for is_toggled in ticks {
    expect has_paired_brackets(game.screen_after(if is_toggled { " " } else { right }))
  }
}
