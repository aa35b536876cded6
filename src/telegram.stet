// A message, its codebook and their bill. Only this module can change them, and every change has to
// keep the claims on Telegram.
part stretching, lemmas/telegram

import ./tiles { Code, Tile, meaning, tile_meaning }

// Every tile costs a penny, and so does naming the code word that an entry defines.
pub const naming_fee = 1

pub type Entry { pub readonly code: Code, pub readonly tiles: List<Tile> }
  claim @tiles.size >= 2
  claim meaning(@tiles) == @code.words.value

// The message, or the definition of the code that has this number.
pub type Line = message | entry(Size)

spec fn are_defined(tiles: [Tile], entries: Map<Size, Entry>) -> Bool {
  every tile in tiles {
    if tile is :code(code) {
      entries.has(code.number) and entries[code.number].code == code
    }
  }
}

pub type Telegram {
  // The words as the aunt wrote them.
  pub readonly original: List<Text>,
  pub readonly message: List<Tile>,
  pub readonly entries: Map<Size, Entry>,
}
  claim meaning(@message) == @original
  claim are_defined(@message, @entries)
  claim every number, entry in @entries {
    entry.code.number == number and are_defined(entry.tiles, @entries)
  }

pub fn Telegram.new(words: [Text]) -> Telegram {
  claim result.original == words and result.entries.is_empty()
  claim price(result) == words.size

  var message = List<Tile>()
  for word in words { message.push(:word(word)) }

  Telegram { original: words, message, entries: Map() }
}

pub fn Telegram.has(self, line: Line) -> Bool {
  match line {
    :message => true
    :entry(number) => @entries.has(number)
  }
}

pub fn Telegram.tiles(self, line: Line) -> [Tile] {
  require @has(line)

  match line {
    :message => @message
    :entry(number) => @entries[number].tiles
  }
}

// The message, and then the codebook. That's listed shortest phrase first, so an entry only
// contains codes that are above it.
pub fn Telegram.lines(self) -> List<Line> {
  claim every line: Line { result.has(line) == @has(line) }
  claim every later in 0..result.size {
    every earlier in 0..later { result[earlier] != result[later] }
  }

  claim result[0] is :message
  claim every later in 1..result.size {
    every earlier in 1..later {
      if result[earlier] is :entry(above) and result[later] is :entry(below) {
        word_count(self, above) <= word_count(self, below)
      }
    }
  }

  numbers = @entries.keys().sorted_by(number => (@entries[number].code.words.value.size, number))
  var lines: List<Line> = [:message]
  for number in numbers { lines.push(:entry(number)) }
  lines
}

pub fn Entry.cost(self) -> Int { naming_fee + @tiles.size }

// This runs many times for each key, so it avoids `values`, which would copy every entry.
pub fn Telegram.codebook_cost(self) -> Int {
  claim result == @entries.size + @entries.values().sum(entry => entry.tiles.size)

  var total = 0
  for _, entry in @entries { total += entry.cost() }
  total
}

// The tariff: a penny for each tile of the message, each code word and each tile of a definition.
pub spec fn price(telegram: Telegram) -> Int {
  telegram.message.size
    + telegram.entries.size
    + telegram.entries.values().sum(entry => entry.tiles.size)
}

// The price in pennies.
pub fn Telegram.bill(self) -> Int {
  claim result == price(self)

  @message.size + @codebook_cost()
}

// Where a run of tiles begins.
pub data Place { line: Line, start: Size }

// Replaces `run` with one code tile at each of `places`.
pub data Move { run: List<Tile>, places: List<Place> }

pub type Refusal = too_short | no_places | not_an_occurrence | overlapping

// Whether a code tile could replace `run` here. It can't replace the whole of a definition, which
// would then define a code as itself, or as a mere second name for another.
pub fn Telegram.is_occurrence(self, run: [Tile], place: Place) -> Bool {
  if not @has(place.line) { return false }

  line = @tiles(place.line)
  place.start + run.size <= line.size
    and line[place.start..place.start + run.size] == run
    and (place.line is :message or run.size < line.size)
}

pub spec fn Telegram.has_tile(self, place: Place) -> Bool {
  @has(place.line) and place.start < @tiles(place.line).size
}

// The place of every tile, in reading order.
pub fn Telegram.places(self) -> List<Place> {
  claim every place: Place { result.has(place) == @has_tile(place) }
  claim are_apart(result, 1)

  var places = List<Place>()
  lines = @lines()
  for at, line in lines {
    // The list has just the tiles of the lines so far.
    invariant every place: Place {
      places.has(place) == (@has_tile(place) and lines[..at].has(place.line))
    }

    // They're in order, and none comes twice.
    invariant are_apart(places, 1)

    for start in 0..@tiles(line).size {
      invariant every place: Place {
        places.has(place)
          == (@has_tile(place)
            and (lines[..at].has(place.line) or (place.line == line and place.start < start)))
      }

      places.push(Place { line, start })
    }
  }

  places
}

// Every occurrence of `run` in reading order, including those that overlap each other.
pub fn Telegram.occurrences(self, run: [Tile]) -> List<Place> {
  claim every place in result { @is_occurrence(run, place) }
  claim every place: Place {
    if run.size >= 1 and @is_occurrence(run, place) { result.has(place) }
  }

  claim are_apart(result, 1)

  @places().filter(place => @is_occurrence(run, place))
}

// No run of tiles is overlooked, wherever in its line it lies, unless it's a whole definition.
// The other claims go by `is_occurrence`, so they wouldn't notice if that missed some.
pub proof fn no_occurrence_is_missed(telegram: Telegram, line: Line, start: Size, end: Size) {
  claim if telegram.has(line) and start < end <= telegram.tiles(line).size {
    is_whole_definition = line is :entry(_) and start == 0 and end == telegram.tiles(line).size
    telegram.occurrences(telegram.tiles(line)[start..end]).has(Place { line, start })
      == not is_whole_definition
  }
}

// Whether a run of this size at `first` is out of the way before one at `second` begins.
pub fn is_clear_of(first: Place, second: Place, size: Size) -> Bool {
  first.line != second.line or first.start + size <= second.start
}

pub spec fn are_apart(places: [Place], size: Int) -> Bool {
  every later in 0..places.size {
    every earlier in 0..later {
      places[earlier].line != places[later].line
        or places[earlier].start + size <= places[later].start
    }
  }
}

pub spec fn is_legal(telegram: Telegram, move: Move) -> Bool {
  move.run.size >= 2
    and move.places.size >= 1
    and are_apart(move.places, move.run.size)
    and every place in move.places { telegram.is_occurrence(move.run, place) }
}

// The places in each line have to be given from left to right.
pub fn Telegram.refusal(self, move: Move) -> Refusal? {
  claim (result is none) == is_legal(self, move)

  if move.run.size < 2 { return :too_short }
  if move.places.is_empty() { return :no_places }
  if not move.places.all(place => @is_occurrence(move.run, place)) { return :not_an_occurrence }
  for at, later in move.places {
    if not move.places[..at].all(earlier => is_clear_of(earlier, later, move.run.size)) {
      return :overlapping
    }
  }

  none
}

// The code that's already defined as just this run, if there is one.
pub fn Telegram.code_for(self, run: [Tile]) -> Size? {
  claim if result is some(number) { @entries.has(number) and @entries[number].tiles == run }
  claim if result is none {
    every _, entry in @entries { entry.tiles != run }
  }

  for number, entry in @entries {
    if entry.tiles == run { return number }
  }

  none
}

// The number that a new code would get.
pub fn Telegram.free_number(self) -> Size {
  claim not @entries.has(result)

  var number: Size = 0
  while @entries.has(number) { number += 1 }
  number
}

// The code that a move would put in place of this run.
pub fn Telegram.number_for(self, run: [Tile]) -> Size { @code_for(run) else @free_number() }

// What it costs to have a code for this run, which is nothing if there's one already.
pub fn Telegram.definition_cost(self, run: [Tile]) -> Int {
  if @code_for(run) is none { naming_fee + run.size } else { 0 }
}

// Each place swaps the run for one tile, and a run that has no code yet needs an entry.
pub spec fn move_saving(telegram: Telegram, move: Move) -> Int {
  fee = if telegram.code_for(move.run) is none { 1 + move.run.size } else { 0 }
  move.places.size * (move.run.size - 1) - fee
}

// How many pennies the move would take off the bill. It's negative for a move that doesn't pay.
pub fn Telegram.saving(self, move: Move) -> Int {
  claim result == move_saving(self, move)

  move.places.size * (move.run.size - 1) - @definition_cost(move.run)
}

// Returns the number of a code for `run`, and adds one to the codebook if there's none.
fn Telegram.define(edit self, run: [Tile]) -> Size {
  proved require run.size >= 2 and are_defined(run, @entries)
  claim result == (old self).number_for(run)
  claim @entries.has(result) and @entries[result].tiles == run
  claim @original == old @original and @message == old @message
  claim every number: Size {
    if number != result { @entries.has(number) == (old @entries).has(number) }
  }

  claim every number, entry in old @entries { @entries.get(number) == entry }
  claim price(self) == price(old self) + (old self).definition_cost(run)

  if @code_for(run) is some(number) { return number }

  number = @free_number()
  code = Code { number, words: Frozen.of(@expand(run)) }
  @entries[number] = Entry { code, tiles: run }
  number
}

spec fn uses_in(run: [Tile], number: Size) -> Int { run.count(tile => tile.is_code(number)) }

proof fn uses_after_splice(run: [Tile], start: Int, end: Int, others: [Tile], number: Size) {
  require 0 <= start <= end <= run.size
  claim uses_in(run[..start] + others + run[end..], number)
    == uses_in(run, number) - uses_in(run[start..end], number) + uses_in(others, number)
}

spec fn use_total(telegram: Telegram, number: Size) -> Int {
  uses_in(telegram.message, number)
    + telegram.entries.values().sum(entry => uses_in(entry.tiles, number))
}

spec fn is_unused(telegram: Telegram, number: Size) -> Bool {
  (every tile in telegram.message { not tile.is_code(number) })
    and every _, entry in telegram.entries {
      every tile in entry.tiles { not tile.is_code(number) }
    }
}

// Whether `others` have taken the place of `size` tiles, and nothing else has changed.
pub spec fn is_spliced(
  before: Telegram,
  after: Telegram,
  place: Place,
  size: Int,
  others: [Tile],
) -> Bool {
  before.has(place.line)
    and 0 <= size
    and place.start + size <= before.tiles(place.line).size
    and (every line: Line { after.has(line) == before.has(line) })
    and (every number, entry in before.entries { after.entries.get(number)?.code == entry.code })
    and (every line: Line {
      if line != place.line and before.has(line) { after.tiles(line) == before.tiles(line) }
    })
    and after.tiles(place.line)
      == before.tiles(place.line)[..place.start]
        + others
        + before.tiles(place.line)[place.start + size..]
}

// Swaps `size` tiles for others that mean the same. Every change to a line comes through here,
// except that `stretch` writes them all again.
fn Telegram.splice(edit self, place: Place, size: Size, others: [Tile]) {
  proved require @has(place.line) and place.start + size <= @tiles(place.line).size
  proved require meaning(others) == meaning(@tiles(place.line)[place.start..place.start + size])
  proved require are_defined(others, @entries)
  proved require place.line is :message or @tiles(place.line).size - size + others.size >= 2
  claim @original == old @original
  claim price(self) == price(old self) - size + others.size
  claim every number: Size {
    use_total(self, number)
      == use_total(old self, number)
        - uses_in((old self).tiles(place.line)[place.start..place.start + size], number)
        + uses_in(others, number)
  }

  claim is_spliced(old self, self, place, size, others)

  spliced = tiles.splice(@tiles(place.line), place.start, size, others)
  prove every number: Size {
    uses_in(spliced, number)
      == uses_in(@tiles(place.line), number)
        - uses_in(@tiles(place.line)[place.start..place.start + size], number)
        + uses_in(others, number)
  } by {
    uses_after_splice(@tiles(place.line), place.start, place.start + size, others, number)
  }

  match place.line {
    :message => @message = spliced
    :entry(number) => @entries[number] = Entry { code: @entries[number].code, tiles: spliced }
  }
}

// Puts a code tile in place of one occurrence of the code's definition.
fn Telegram.fold(edit self, number: Size, run: [Tile], place: Place) {
  proved require @entries.has(number) and @entries[number].tiles == run
  proved require @is_occurrence(run, place)
  claim @original == old @original
  claim price(self) == price(old self) - (run.size - 1)
  claim @entries.has(number) and @entries[number].tiles == run
  claim @entries[number].code == (old @entries)[number].code
  claim is_spliced(old self, self, place, run.size, [:code(@entries[number].code)])
  claim every other: Place {
    if (old self).is_occurrence(run, other) and is_clear_of(other, place, run.size) {
      @is_occurrence(run, other)
    }
  }

  prove place.line != :entry(number) and @tiles(:entry(number)) == run
  @splice(place, run.size, [:code(@entries[number].code)])
}

spec fn begins_at(places: [Place], line: Line, at: Int) -> Bool {
  any place in places { place.line == line and place.start == at }
}

// Reads a line's tiles from `at` on. Where one of the places begins, it writes `code` and skips the
// run. It copies every other tile.
spec fn coded(row: [Tile], at: Int, line: Line, places: [Place], size: Int, code: Tile) -> [Tile] {
  decreases row.size - at

  if not (0 <= at < row.size) or size < 1 { return [] }
  if begins_at(places, line, at) {
    [code] + coded(row, min(at + size, row.size), line, places, size, code)
  } else {
    [row[at]] + coded(row, at + 1, line, places, size, code)
  }
}

// Whether the run's code has replaced it at the move's places, and nothing else has changed.
pub spec fn is_encoded(before: Telegram, after: Telegram, move: Move) -> Bool {
  number = before.number_for(move.run)
  after.entries.has(number)
    and after.entries[number].tiles == move.run
    and (every line: Line {
      after.has(line) == (before.has(line) or line == :entry(number))
    })
    and every line: Line {
      if before.has(line) {
        after.tiles(line) == coded(
          before.tiles(line),
          0,
          line,
          move.places,
          move.run.size,
          :code(after.entries[number].code),
        )
      }
    }
}

// Makes the move, with a new code unless its run is already one's definition.
pub fn Telegram.encode(edit self, move: Move) {
  claim succeeds == is_legal(old self, move)
  claim if succeeds { price(self) == price(old self) - move_saving(old self, move) }
  claim if succeeds { is_encoded(old self, self, move) }
  claim if fails { identical(self, old self) }
  claim @original == old @original

  if @refusal(move) is some(refusal) { fail refusal }

  number = @define(move.run)
  spec price_before = price(self)
  spec defined = self
  spec code: Tile = :code(@entries[number].code)
  prove every line: Line {
    if @has(line) {
      @tiles(line)
        == coded(@tiles(line), 0, line, move.places[move.places.size..], move.run.size, code)
    }
  } by {
    if @has(line) {
      coded_copies(
        @tiles(line),
        0,
        @tiles(line).size,
        line,
        move.places[move.places.size..],
        move.run.size,
        code,
      )
    }
  }

  // Going from right to left keeps the remaining places where they were.
  for at, place in reverse move.places {
    invariant every earlier in move.places[..at] { @is_occurrence(move.run, earlier) }
    invariant price(self) == price_before - (move.places.size - at) * (move.run.size - 1)
    invariant @entries.has(number)
      and @entries[number].tiles == move.run
      and code == :code(@entries[number].code)
    invariant every line: Line { @has(line) == defined.has(line) }
    invariant every line: Line {
      if @has(line) {
        @tiles(line) == coded(defined.tiles(line), 0, line, move.places[at..], move.run.size, code)
      }
    }

    @fold(number, move.run, place)
    prove every line: Line {
      if @has(line) {
        @tiles(line) == coded(defined.tiles(line), 0, line, move.places[at..], move.run.size, code)
      }
    } by {
      coded_first_last(defined.tiles(line), line, move.places[at..], move.run.size, code)
      prove move.places[at..][1..] == move.places[at + 1..]
    }
  }
}

// How many tiles of this code there are, in the message and in definitions.
pub fn Telegram.use_count(self, number: Size) -> Int {
  claim result == use_total(self, number)

  @message.count(tile => tile.is_code(number))
    + @entries.values().sum(entry => entry.tiles.count(tile => tile.is_code(number)))
}

// Each use of the code is one tile in place of its definition, and its entry has to be paid for.
pub spec fn code_worth(telegram: Telegram, number: Size) -> Int {
  entry = telegram.entries.get(number) else return 0
  use_total(telegram, number) * (entry.tiles.size - 1) - (1 + entry.tiles.size)
}

// How many pennies the code saves, compared with spelling it out everywhere. It's negative for a
// code that doesn't pay for its entry.
pub fn Telegram.worth(self, number: Size) -> Int {
  require @entries.has(number)
  claim result == code_worth(self, number)

  entry = @entries[number]
  @use_count(number) * (entry.tiles.size - 1) - entry.cost()
}

// Puts a code's definition in place of one of its tiles.
pub fn Telegram.spell_out(edit self, number: Size, place: Place) {
  require @has(place.line) and place.start < @tiles(place.line).size
  require @tiles(place.line)[place.start].is_code(number)
  claim @original == old @original
  claim @entries.has(number) and (old @entries).has(number)
  claim @entries[number].tiles == (old @entries)[number].tiles
  claim price(self) == price(old self) + @entries[number].tiles.size - 1
  claim use_total(self, number) == use_total(old self, number) - 1
  claim is_spliced(old self, self, place, 1, @entries[number].tiles)

  definition = copy @entries[number].tiles
  proof is_not_in_own_definition(self, number)
  prove place.line != :entry(number) and @tiles(:entry(number)) == definition
  @splice(place, 1, definition)
  prove @has(:entry(number)) and @tiles(:entry(number)) == definition
}

fn Telegram.find_use(self, number: Size) -> Place? {
  claim if result is some(place) {
    @has(place.line)
      and place.start < @tiles(place.line).size
      and @tiles(place.line)[place.start].is_code(number)
  }

  claim if result is none { is_unused(self, number) }

  if @message.find_where(tile => tile.is_code(number)) is some(start) {
    return Place { line: :message, start }
  }

  for outer, entry in @entries {
    if entry.tiles.find_where(tile => tile.is_code(number)) is some(start) {
      return Place { line: :entry(outer), start }
    }
  }

  none
}

// The tiles, with `definition` in place of each tile of this code.
spec fn spelled_out(row: [Tile], number: Size, definition: [Tile]) -> [Tile] {
  row.flat_map(tile => if tile.is_code(number) { definition } else { [tile] })
}

// Whether this code has been spelled out everywhere and has left the codebook, and nothing else has
// changed.
pub spec fn is_struck(before: Telegram, after: Telegram, number: Size) -> Bool {
  before.entries.has(number)
    and (every line: Line {
      after.has(line) == (before.has(line) and line != :entry(number))
    })
    and every line: Line {
      if after.has(line) {
        after.tiles(line) == spelled_out(before.tiles(line), number, before.entries[number].tiles)
      }
    }
}

// Spells a code out everywhere, and takes it out of the codebook.
pub fn Telegram.strike(edit self, number: Size) {
  require @entries.has(number)
  claim @original == old @original and not @entries.has(number)
  claim price(self) == price(old self) + code_worth(old self, number)
  claim is_struck(old self, self, number)

  spec definition = @entries[number].tiles
  proof is_not_in_own_definition(self, number)
  spec growth = @entries[number].tiles.size - 1
  spec price_after = price(self) + use_total(self, number) * growth
  while @find_use(number) is some(place) {
    invariant @original == old @original
    invariant @entries.has(number) and @entries[number].tiles.size - 1 == growth
    invariant price(self) + use_total(self, number) * growth == price_after
    invariant @entries[number].tiles == definition
    invariant every line: Line { @has(line) == (old self).has(line) }
    invariant every line: Line {
      if @has(line) {
        spelled_out(@tiles(line), number, definition)
          == spelled_out((old self).tiles(line), number, definition)
      }
    }

    proof one_spelled_early(@tiles(place.line), place.start, number, definition)
    @spell_out(number, place)
  }

  prove every line: Line {
    if @has(line) {
      @tiles(line) == spelled_out((old self).tiles(line), number, definition)
    }
  } by {
    nothing_to_spell(@tiles(line), number, definition)
  }

  prove use_total(self, number) == 0
  @entries.swap_remove(number)
}

// Expands the tiles as the receiving office would, by looking each code's number up in the
// codebook.
fn Telegram.expand(self, run: [Tile]) -> List<Text> {
  proved require are_defined(run, @entries)
  claim result == meaning(run)

  var words = List<Text>()
  for at, tile in run {
    // Each definition means just what its code does, so looking it up adds the right words.
    invariant words == meaning(run[..at])

    match tile {
      :word(word) => words.push(word)
      :code(code) => words.append(@expand(@entries[code.number].tiles))
    }
  }

  words
}

// The message as it will arrive.
pub fn Telegram.read_back(self) -> List<Text> {
  claim result == @original

  @expand(@message)
}

// Whether the definition of the code `outer` has a tile of the code `inner`.
spec fn contains(telegram: Telegram, outer: Size, inner: Size) -> Bool {
  telegram.entries.has(outer)
    and any tile in telegram.entries[outer].tiles { tile is :code(code) and code.number == inner }
}

spec fn word_count(telegram: Telegram, number: Size) -> Int {
  if telegram.entries.get(number) is some(entry) { entry.code.words.value.size } else { 0 }
}

proof fn inner_code_is_shorter(telegram: Telegram, outer: Size, inner: Size) {
  require contains(telegram, outer, inner)
  claim word_count(telegram, inner) < word_count(telegram, outer)

  definition = telegram.entries[outer].tiles
  prove every at in 0..definition.size {
    tile_meaning(definition[at]).size < meaning(definition).size
  } by {
    tiles.part_is_shorter(definition, at)
  }
}

proof fn is_not_in_own_definition(telegram: Telegram, number: Size) {
  require telegram.entries.has(number)
  claim every tile in telegram.entries[number].tiles { not tile.is_code(number) }

  if contains(telegram, number, number) { inner_code_is_shorter(telegram, number, number) }
}

// Going from a code to one that it contains, however many times, never leads back to the first.
pub proof fn no_code_contains_itself(telegram: Telegram, chain: [Size]) {
  require chain.size >= 2
  require every at in 1..chain.size { contains(telegram, chain[at - 1], chain[at]) }
  claim word_count(telegram, chain[chain.size - 1]) < word_count(telegram, chain[0])
  claim chain[chain.size - 1] != chain[0]

  inner_code_is_shorter(telegram, chain[chain.size - 2], chain[chain.size - 1])
  if chain.size > 2 { no_code_contains_itself(telegram, chain[..chain.size - 1]) }
}

// A definition only contains codes that are listed above it.
pub proof fn codes_contain_only_earlier_ones(telegram: Telegram, outer_at: Size, inner_at: Size) {
  claim if telegram.lines().get(outer_at) is some(:entry(outer))
      and telegram.lines().get(inner_at) is some(:entry(inner))
      and contains(telegram, outer, inner) {
    inner_at < outer_at
  }

  if telegram.lines().get(outer_at) is some(:entry(outer))
      and telegram.lines().get(inner_at) is some(:entry(inner))
      and contains(telegram, outer, inner) {
    inner_code_is_shorter(telegram, outer, inner)
  }
}
