// The state of a sitting. This module knows nothing about the screen.
import ./puzzle { Puzzle }

pub type App { pub readonly seed: u32, pub readonly puzzle: Puzzle }

pub fn App.new(seed: u32) -> App { App { seed, puzzle: Puzzle(seed, 0) } }
