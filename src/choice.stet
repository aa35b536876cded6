// The player's choice of which occurrences of a run to replace.
import ./telegram { Move, Place, are_apart, is_clear_of }
import ./tiles { Tile }

// Whether runs of this size at `a` and at `b` have a tile in common.
pub spec fn share_a_tile(a: Place, b: Place, size: Int) -> Bool {
  a.line == b.line and (a.start - b.start).abs() < size
}

pub type Choice {
  pub readonly run: List<Tile>,
  // Every occurrence, in reading order. They may overlap.
  pub readonly candidates: List<Place>,
  ticked: List<Place> = [],
}
  claim @run.size >= 2 and are_apart(@candidates, 1)
  claim every place in @ticked { @candidates.has(place) }
  claim every a in @ticked {
    every b in @ticked { a == b or not share_a_tile(a, b, @run.size) }
  }

// Starts with nothing ticked.
pub fn Choice.new(take run: List<Tile>, take candidates: List<Place>) -> Choice {
  proved require run.size >= 2 and are_apart(candidates, 1)

  Choice { run, candidates }
}

// Starts with the move's places ticked.
pub fn Choice.of_move(move: Move, take candidates: List<Place>) -> Choice {
  proved require move.run.size >= 2 and are_apart(move.places, move.run.size)
  proved require are_apart(candidates, 1) and every place in move.places { candidates.has(place) }
  claim result.run == move.run and result.candidates == old candidates
  claim every place: Place { result.move().places.has(place) == move.places.has(place) }
  claim result.move().places.size == move.places.size

  choice = Choice { run: move.run, candidates, ticked: move.places }
  spec chosen = choice.move().places
  proof pigeonhole(chosen, place => place, move.places)
  proof pigeonhole(move.places, place => place, chosen)
  choice
}

fn overlap(a: Place, b: Place, size: Size) -> Bool {
  not is_clear_of(a, b, size) and not is_clear_of(b, a, size)
}

pub fn Choice.is_ticked(self, place: Place) -> Bool { @ticked.has(place) }

// Whether an occurrence shares a tile with another that's ticked.
pub fn Choice.is_blocked(self, place: Place) -> Bool {
  @ticked.any(other => other != place and overlap(other, place, @run.size))
}

// Ticking an occurrence unticks any that it overlaps.
pub fn Choice.toggle(edit self, place: Place) {
  proved require @candidates.has(place)
  claim @run == old @run and @candidates == old @candidates
  claim @is_ticked(place) == not (old self).is_ticked(place)
  claim every other: Place {
    if other != place {
      @is_ticked(other)
        == ((old self).is_ticked(other) and not share_a_tile(other, place, @run.size))
    }
  }

  was_ticked = @is_ticked(place)
  size = @run.size
  @ticked.retain(other => not overlap(other, place, size))
  if not was_ticked { @ticked.push(place) }
}

// Ticks all that it can without unticking any.
pub fn Choice.tick_rest(edit self) {
  claim @run == old @run and @candidates == old @candidates
  claim every place in old @ticked { @is_ticked(place) }
  claim every place in @candidates {
    any other in @ticked { share_a_tile(other, place, @run.size) }
  }

  for place in copy @candidates {
    if not @is_ticked(place) and not @is_blocked(place) { @ticked.push(place) }
  }
}

pub fn Choice.move(self) -> Move {
  claim result.run == @run and are_apart(result.places, @run.size)
  claim every place: Place { result.places.has(place) == @is_ticked(place) }

  Move { run: @run, places: @candidates.filter(place => @is_ticked(place)) }
}
