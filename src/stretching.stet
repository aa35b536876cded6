// Stretching a code over the tile that stands beside each of its tiles.
part of telegram

pub type Side = left | right

// Has `neighbor` join the definition of `code`, on this side.
pub data Stretch { code: Code, side: Side, neighbor: Tile }

// Why a code can't be stretched.
pub type Obstacle =
  | own_tile           // The code would contain itself.
  | stray_tile(Line)   // A tile of the code in this line doesn't have the neighbor beside it.
  | second_name(Size)  // This code would be defined as nothing but the stretched one.

pub fn beside(row: [Tile], at: Size, side: Side) -> Tile? {
  row.get(if side is :left { at - 1 } else { at + 1 })
}

// The tiles that a stretch makes into one, from left to right.
spec fn pair_of(stretch: Stretch) -> [Tile] {
  own: Tile = :code(stretch.code)
  if stretch.side is :left { [stretch.neighbor, own] } else { [own, stretch.neighbor] }
}

// Whether the code never comes in this row without its neighbor.
spec fn is_paired(row: [Tile], stretch: Stretch) -> Bool {
  every at in 0..row.size {
    if row[at].is_code(stretch.code.number) {
      if stretch.side is :left {
        at > 0 and row[at - 1] == stretch.neighbor
      } else {
        at + 1 < row.size and row[at + 1] == stretch.neighbor
      }
    }
  }
}

pub spec fn can_stretch(telegram: Telegram, stretch: Stretch) -> Bool {
  not stretch.neighbor.is_code(stretch.code.number)
    and (every line: Line {
      if telegram.has(line) { is_paired(telegram.tiles(line), stretch) }
    })
    and every _, entry in telegram.entries { entry.tiles != pair_of(stretch) }
}

// Reads a row from left to right. It writes `longer` for each pair, and copies every other tile.
spec fn merged(row: [Tile], pair: [Tile], longer: Tile) -> [Tile] {
  if row.size < 2 { return row }
  if row[..2] == pair {
    [longer] + merged(row[2..], pair, longer)
  } else {
    [row[0]] + merged(row[1..], pair, longer)
  }
}

// Whether the neighbor has gone from beside the code's tiles to that end of its definition, and
// nothing else has changed.
pub spec fn is_stretched(before: Telegram, after: Telegram, stretch: Stretch) -> Bool {
  number = stretch.code.number
  before.entries.has(number)
    and (every line: Line { after.has(line) == before.has(line) })
    and after.entries.has(number)
    and after.entries[number].tiles
      == (if stretch.side is :left {
        [stretch.neighbor] + before.entries[number].tiles
      } else {
        before.entries[number].tiles + [stretch.neighbor]
      })
    and every line: Line {
      if before.has(line) and line != :entry(number) {
        after.tiles(line)
          == merged(before.tiles(line), pair_of(stretch), :code(after.entries[number].code))
      }
    }
}

// The tiles with the neighbor on its side of them.
fn Stretch.around(self, middle: [Tile]) -> List<Tile> {
  if @side is :left { [@neighbor] + middle } else { middle + [@neighbor] }
}

// Whether each tile of the code in this row has the neighbor beside it.
fn Stretch.fits(self, row: [Tile]) -> Bool {
  claim result == is_paired(row, self)

  for at, tile in row {
    if tile.is_code(@code.number) and beside(row, at, @side) != @neighbor { return false }
  }

  true
}

// Returns the row with `longer` in place of each tile of the code and its neighbor.
fn Stretch.merge(self, row: [Tile], longer: Tile) -> List<Tile> {
  claim result == merged(row, pair_of(self), longer)

  pair = @around([:code(@code)])
  var done = List<Tile>(), at: Size = 0
  while at < row.size {
    invariant done + merged(row[at..], pair, longer) == merged(row, pair, longer)

    if row[at..].first_items(2) == pair {
      done.push(longer)
      at += 2
    } else {
      done.push(row[at])
      at += 1
    }
  }

  done
}

pub fn Telegram.obstacle(self, stretch: Stretch) -> Obstacle? {
  claim (result is none) == can_stretch(self, stretch)

  if stretch.neighbor.is_code(stretch.code.number) { return :own_tile }
  if @lines().first_where(line => not stretch.fits(@tiles(line))) is some(line) {
    return :stray_tile(line)
  }

  if @code_for(stretch.around([:code(stretch.code)])) is some(outer) { return :second_name(outer) }

  none
}

// Moves the neighbor from beside each tile of the code into its definition, and returns how many
// pennies that saved.
pub fn Telegram.stretch(edit self, stretch: Stretch) -> Int {
  proved require are_defined([:code(stretch.code), stretch.neighbor], @entries)
  proved require can_stretch(self, stretch)
  claim @original == old @original and is_stretched(old self, self, stretch)
  claim result == price(old self) - price(self)
  claim result == use_total(old self, stretch.code.number) - 1

  number = stretch.code.number
  saving = @use_count(number) - 1
  definition = stretch.around(@entries[number].tiles)
  longer = Code { number, words: Frozen.of(@expand(definition)) }
  proof is_not_in_own_definition(self, number)
  proof tiles.meaning_of_join([stretch.neighbor], @entries[number].tiles)
  proof tiles.meaning_of_join(@entries[number].tiles, [stretch.neighbor])
  prove meaning(pair_of(stretch)) == longer.words.value

  // Every tile of the code remembers its words, so every line is written again. Other codes mean
  // what they did, since the neighbor only moves inside a tile that they already have.
  var entries = Map<Size, Entry>()
  for at, other in @entries.keys() {
    invariant every key: Size { entries.has(key) == @entries.keys()[..at].has(key) }
    invariant every key, made in entries {
      if key == number {
        made.code == longer and made.tiles == definition
      } else {
        made.code == @entries[key].code
          and made.tiles == merged(@entries[key].tiles, pair_of(stretch), :code(longer))
      }
    }

    // The entries so far have lost a tile for each use of the code, and its own has gained one.
    invariant entries.keys() == @entries.keys()[..at]
    invariant entries.values().sum(made => made.tiles.size)
      == @entries.values()[..at].sum(had => had.tiles.size)
        - @entries.values()[..at].sum(had => uses_in(had.tiles, number))
        + if entries.has(number) { 1 } else { 0 }

    entry = @entries[other]
    prove @entries.values()[at] == entry
    prove @has(:entry(other)) and @tiles(:entry(other)) == entry.tiles
    proof merging_keeps_meaning(entry.tiles, pair_of(stretch), :code(longer))
    proof merging_leaves_two(entry.tiles, pair_of(stretch), :code(longer))
    proof merging_takes_every_use(entry.tiles, stretch, :code(longer))
    entries[other] = if other == number {
      Entry { code: longer, tiles: definition }
    } else {
      Entry { code: entry.code, tiles: stretch.merge(entry.tiles, :code(longer)) }
    }
  }

  prove @has(:message) and @tiles(:message) == @message
  proof merging_keeps_meaning(@message, pair_of(stretch), :code(longer))
  proof merging_takes_every_use(@message, stretch, :code(longer))
  prove every key: Size { entries.has(key) == @entries.has(key) }
  prove is_redefined(@entries, entries, longer)
  proof merging_keeps_codes_defined(@message, stretch, @entries, entries, longer)
  prove are_defined(definition, entries)
  prove every key, made in entries { are_defined(made.tiles, entries) } by {
    prove @has(:entry(key)) and @tiles(:entry(key)) == @entries[key].tiles
    merging_keeps_codes_defined(@entries[key].tiles, stretch, @entries, entries, longer)
  }

  @message = stretch.merge(@message, :code(longer))
  @entries = entries
  saving
}
