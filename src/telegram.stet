// A message, its codebook and their bill. Only this module can change them, and every change has to
// keep the claims on Telegram.
import ./tiles { Code, Tile, meaning, tile_meaning }

// Every tile costs a penny, and so does naming the code word that an entry defines.
pub const naming_fee = 1

pub type Entry { pub readonly code: Code, pub readonly tiles: List<Tile> }
  claim @tiles.size >= 2
  claim meaning(@tiles) == @code.words.value

// The message, or the definition of the code that has this number.
pub type Line = message | entry(Size)

spec fn are_defined(tiles: [Tile], entries: Map<Size, Entry>) -> Bool {
  every tile in tiles {
    if tile is :code(code) {
      entries.has(code.number) and entries[code.number].code == code
    }
  }
}

pub type Telegram {
  // The words as the aunt wrote them.
  pub readonly original: List<Text>,
  pub readonly message: List<Tile>,
  pub readonly entries: Map<Size, Entry>,
}
  claim meaning(@message) == @original
  claim are_defined(@message, @entries)
  claim every number, entry in @entries {
    entry.code.number == number and are_defined(entry.tiles, @entries)
  }

pub fn Telegram.new(words: [Text]) -> Telegram {
  claim result.original == words and result.entries.is_empty()
  claim result.bill() == words.size

  var message = List<Tile>()
  for at, word in words {
    invariant meaning(message) == words[..at] and message.size == at
    invariant every tile in message { tile is :word(_) }

    message.push(:word(word))
  }

  Telegram { original: words, message, entries: Map() }
}

pub fn Telegram.has(self, line: Line) -> Bool {
  match line {
    :message => true
    :entry(number) => @entries.has(number)
  }
}

pub fn Telegram.tiles(self, line: Line) -> [Tile] {
  require @has(line)

  match line {
    :message => @message
    :entry(number) => @entries[number].tiles
  }
}

// The message, and then the codebook. That's listed shortest phrase first, so an entry only
// contains codes that are above it.
pub fn Telegram.lines(self) -> List<Line> {
  numbers = @entries.keys().sorted_by(number => (@entries[number].code.words.value.size, number))
  var lines: List<Line> = [:message]
  for number in numbers { lines.push(:entry(number)) }
  lines
}

pub fn Entry.cost(self) -> Int { naming_fee + @tiles.size }

pub fn Telegram.codebook_cost(self) -> Int { @entries.values().sum(entry => entry.cost()) }

// The price in pennies.
pub fn Telegram.bill(self) -> Int {
  claim result == @message.size + @entries.size + @entries.values().sum(entry => entry.tiles.size)

  @message.size + @codebook_cost()
}

// Expands the tiles as the receiving office would, by looking each code's number up in the
// codebook.
fn Telegram.expand(self, run: [Tile]) -> List<Text> {
  proved require are_defined(run, @entries)
  claim result == meaning(run)

  var words = List<Text>()
  for at, tile in run {
    invariant words == meaning(run[..at])

    match tile {
      :word(word) => words.push(word)
      :code(code) => words.append(@expand(@entries[code.number].tiles))
    }
  }

  words
}

// The message as it will arrive.
pub fn Telegram.read_back(self) -> List<Text> {
  claim result == @original

  @expand(@message)
}

// Whether the definition of the code `outer` has a tile of the code `inner`.
spec fn contains(telegram: Telegram, outer: Size, inner: Size) -> Bool {
  telegram.entries.has(outer)
    and any tile in telegram.entries[outer].tiles { tile is :code(code) and code.number == inner }
}

spec fn word_count(telegram: Telegram, number: Size) -> Int {
  if telegram.entries.get(number) is some(entry) { entry.code.words.value.size } else { 0 }
}

proof fn inner_code_is_shorter(telegram: Telegram, outer: Size, inner: Size) {
  require contains(telegram, outer, inner)
  claim word_count(telegram, inner) < word_count(telegram, outer)

  definition = telegram.entries[outer].tiles
  prove every at in 0..definition.size {
    tile_meaning(definition[at]).size < meaning(definition).size
  } by {
    tiles.part_is_shorter(definition, at)
  }
}

// Going from a code to one that it contains, however many times, never leads back to the first.
pub proof fn no_code_contains_itself(telegram: Telegram, chain: [Size]) {
  require chain.size >= 2
  require every at in 1..chain.size { contains(telegram, chain[at - 1], chain[at]) }
  claim word_count(telegram, chain[chain.size - 1]) < word_count(telegram, chain[0])
  claim chain[chain.size - 1] != chain[0]

  inner_code_is_shorter(telegram, chain[chain.size - 2], chain[chain.size - 1])
  if chain.size > 2 { no_code_contains_itself(telegram, chain[..chain.size - 1]) }
}

test "a plain message costs a penny a word, and reads back as it was written" (words: List<Text>) {
  telegram = Telegram.new(words)
  expect telegram.bill() == words.size and telegram.read_back() == words
  expect telegram.lines() == [:message]
}
