// The clerk. He always takes the largest saving in sight and never looks ahead, which is how he can
// be beaten.
import ./advice { Advice, follow, is_true_quote }
import ./telegram { Move, Place, Telegram, are_apart, is_clear_of, is_legal, move_saving, price }
import ./tiles { Tile }

// He never has a tile opened, since that can't save anything.
pub type Tip = encode(Move) | strike(Size)

pub data Hint { tip: Tip, saving: Int }

pub fn Hint.advice(self) -> Advice {
  // The other claims on a hint go through this, so they wouldn't notice if it changed anything.
  claim result.saving == @saving
  claim if @tip is :encode(move) { result.change == :encode(move) }
  claim if @tip is :strike(number) { result.change == :strike(number) }

  match @tip {
    :encode(move) => Advice { change: :encode(move), saving: @saving }
    :strike(number) => Advice { change: :strike(number), saving: @saving }
  }
}

// Keeps each of the candidates that's an occurrence of the run and is clear of those already kept.
// In reading order, that keeps as many as there can be.
fn move_for(telegram: Telegram, run: [Tile], candidates: [Place]) -> Move {
  claim result.run == run and are_apart(result.places, run.size)
  claim every place in result.places { telegram.is_occurrence(run, place) }

  var places = List<Place>()
  for place in candidates {
    // This is why a hint never counts a tile twice.
    invariant are_apart(places, run.size)

    if telegram.is_occurrence(run, place)
        and places.all(kept => is_clear_of(kept, place, run.size)) {
      places.push(place)
    }
  }

  Move { run, places }
}

// Splits places by the tile that's `offset` tiles on from each, and drops those that are left
// alone.
fn split_by_tile(telegram: Telegram, places: [Place], offset: Size) -> List<List<Place>> {
  long_enough = places.filter(place => place.start + offset < telegram.tiles(place.line).size)
  groups = long_enough.group_by(place => telegram.tiles(place.line)[place.start + offset])
  groups.values().filter(group => group.size >= 2)
}

// Every run that comes twice or more, as its size and the places where it begins.
fn repeats(telegram: Telegram) -> List<(Size, List<Place>)> {
  var found = List<(Size, List<Place>)>()
  var groups = split_by_tile(telegram, telegram.places(), 0), size: Size = 1
  while not groups.is_empty() {
    groups = groups.flat_map(group => split_by_tile(telegram, group, size))
    size += 1
    for group in groups { found.push((size, group)) }
  }

  found
}

// For each run that it would pay to code, the move that saves most.
pub fn paying_moves(telegram: Telegram) -> List<Move> {
  claim every move in result { is_legal(telegram, move) and move_saving(telegram, move) > 0 }

  var moves = List<Move>()
  for (size, places) in repeats(telegram) {
    run = telegram.tiles(places[0].line)[places[0].start..places[0].start + size]
    move = move_for(telegram, run, places)
    if run.size >= 2 and telegram.saving(move) > 0 { moves.push(move) }
  }

  moves
}

spec fn is_honest(telegram: Telegram, hint: Hint) -> Bool {
  hint.saving > 0 and is_true_quote(telegram, hint.advice())
}

// The largest saving from making, reusing or striking out one code, or none if that saves nothing.
// He doesn't look at stretches.
pub fn hint(telegram: Telegram) -> Hint? {
  claim if result is some(given) { is_honest(telegram, given) }

  var best: Hint? = none
  if paying_moves(telegram).max_by(move => telegram.saving(move)) is some(move) {
    best = Hint { tip: :encode(move), saving: telegram.saving(move) }
  }

  for number, _ in telegram.entries {
    saving = -telegram.worth(number)
    if saving > (best?.saving else 0) { best = Hint { tip: :strike(number), saving } }
  }

  best
}

// No tile is counted in two of a hint's places.
pub proof fn hints_never_overlap(telegram: Telegram, first: Size, second: Size, tile: Size) {
  claim if hint(telegram) is some(given)
      and given.tip is :encode(move)
      and first < second < move.places.size {
    not (move.places[first].line == move.places[second].line
      and move.places[first].start <= tile < move.places[first].start + move.run.size
      and move.places[second].start <= tile < move.places[second].start + move.run.size)
  }
}

// Follows his own hints until he has none left.
pub fn shorten(telegram: Telegram) -> Telegram {
  claim result.original == telegram.original and price(result) <= price(telegram)

  var shortened = telegram
  while hint(shortened) is some(next) { follow(edit shortened, next.advice()) }

  shortened
}
