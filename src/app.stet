// The state of a sitting. This module knows nothing about the screen.
import ./desk { Desk }
import ./puzzle { Puzzle }

pub table Rival | title: Str {
  clerk         | "clerk"
  postmistress  | "postmistress"
}

pub type Screen =
  | desk
  | book(Rival, Desk)  // A rival's telegram, on a desk of its own that's only for browsing.

pub type App {
  pub readonly seed: u32,
  pub readonly puzzle: Puzzle,
  pub desk: Desk,
  pub screen: Screen = :desk,
}

pub fn App.new(seed: u32) -> App {
  puzzle = Puzzle(seed, 0)
  App { seed, desk: Desk(puzzle.plain), puzzle }
}

pub fn App.open_book(edit self, rival: Rival) {
  @screen = :book(rival, Desk(match rival {
    :clerk => @puzzle.clerks
    :postmistress => @puzzle.record
  }))
}
