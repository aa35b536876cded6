// The state of a sitting. This module knows nothing about the screen.
import ./desk { Desk }
import ./puzzle { Puzzle }

pub type App { pub readonly seed: u32, pub readonly puzzle: Puzzle, pub desk: Desk }

pub fn App.new(seed: u32) -> App {
  puzzle = Puzzle(seed, 0)
  App { seed, desk: Desk(puzzle.plain), puzzle }
}
