// Stretching a code over the tile that stands beside each of its tiles.
part of telegram

pub type Side = left | right

// Has `neighbor` join the definition of `code`, on this side.
pub data Stretch { code: Code, side: Side, neighbor: Tile }

// Why a code can't be stretched.
pub type Obstacle =
  | own_tile           // The code would contain itself.
  | stray_tile(Line)   // A tile of the code in this line doesn't have the neighbor beside it.
  | second_name(Size)  // This code would be defined as nothing but the stretched one.

pub fn beside(row: [Tile], at: Size, side: Side) -> Tile? {
  row.get(if side is :left { at - 1 } else { at + 1 })
}

// The tiles with the neighbor on its side of them.
fn Stretch.around(self, middle: [Tile]) -> List<Tile> {
  if @side is :left { [@neighbor] + middle } else { middle + [@neighbor] }
}

// Whether each tile of the code in this row has the neighbor beside it.
fn Stretch.fits(self, row: [Tile]) -> Bool {
  for at, tile in row {
    if tile.is_code(@code.number) and beside(row, at, @side) != @neighbor { return false }
  }

  true
}

// Returns the row with `longer` in place of each tile of the code and its neighbor.
fn Stretch.merge(self, row: [Tile], longer: Tile) -> List<Tile> {
  pair = @around([:code(@code)])
  var merged = List<Tile>(), at: Size = 0
  while at < row.size {
    if row[at..].first_items(2) == pair {
      merged.push(longer)
      at += 2
    } else {
      merged.push(row[at])
      at += 1
    }
  }

  merged
}

pub fn Telegram.obstacle(self, stretch: Stretch) -> Obstacle? {
  if stretch.neighbor.is_code(stretch.code.number) { return :own_tile }
  if @lines().first_where(line => not stretch.fits(@tiles(line))) is some(line) {
    return :stray_tile(line)
  }

  if @code_for(stretch.around([:code(stretch.code)])) is some(outer) { return :second_name(outer) }

  none
}

// Moves the neighbor from beside each tile of the code into its definition, and returns how many
// pennies that saved. The code and its neighbor have to stand together somewhere.
pub fn Telegram.stretch(edit self, stretch: Stretch) -> Int {
  require @obstacle(stretch) is none

  number = stretch.code.number
  saving = @use_count(number) - 1
  definition = stretch.around(@entries[number].tiles)
  longer = Code { number, words: Frozen.of(@expand(definition)) }
  var entries = Map<Size, Entry>()
  for other, entry in @entries {
    entries[other] = if other == number {
      Entry { code: longer, tiles: definition }
    } else {
      Entry { code: entry.code, tiles: stretch.merge(entry.tiles, :code(longer)) }
    }
  }

  @message = stretch.merge(@message, :code(longer))
  @entries = entries
  saving
}
