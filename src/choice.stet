// The player's choice of which occurrences of a run to replace.
import ./telegram { Move, Place, is_clear_of }
import ./tiles { Tile }

pub type Choice {
  pub readonly run: List<Tile>,
  // Every occurrence, in reading order. They may overlap, but those that are ticked don't.
  pub readonly candidates: List<Place>,
  ticked: List<Place> = [],
}

// Starts with nothing ticked.
pub fn Choice.new(take run: List<Tile>, take candidates: List<Place>) -> Choice {
  Choice { run, candidates }
}

fn overlap(a: Place, b: Place, size: Size) -> Bool {
  not is_clear_of(a, b, size) and not is_clear_of(b, a, size)
}

pub fn Choice.is_ticked(self, place: Place) -> Bool { @ticked.has(place) }

// Whether an occurrence shares a tile with another that's ticked.
pub fn Choice.is_blocked(self, place: Place) -> Bool {
  @ticked.any(other => other != place and overlap(other, place, @run.size))
}

// Ticking an occurrence unticks any that it overlaps.
pub fn Choice.toggle(edit self, place: Place) {
  was_ticked = @is_ticked(place)
  size = @run.size
  @ticked.retain(other => not overlap(other, place, size))
  if not was_ticked { @ticked.push(place) }
}

// Ticks all that it can without unticking any.
pub fn Choice.tick_rest(edit self) {
  for place in copy @candidates {
    if not @is_ticked(place) and not @is_blocked(place) { @ticked.push(place) }
  }
}

pub fn Choice.move(self) -> Move {
  Move { run: @run, places: @candidates.filter(place => @is_ticked(place)) }
}
