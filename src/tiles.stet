// The tiles that a message and its codebook are made of.

// A code remembers the words that it stands for. telegram.stet proves that looking its
// number up in the codebook leads to those same words.
pub data Code { number: Size, words: Frozen<List<Text>> } where words.value.size >= 2

pub type Tile = word(Text) | code(Code)

const code_words: List<Text> = [
  "ACORN", "BADGER", "COMET", "DODO", "ELM", "FIG", "GROG", "HERON", "INK", "JAM", "KELP", "LARK",
  "MOTH", "NEWT", "OTTER", "PLUM", "QUINCE", "ROOK", "SPRAT", "TOAD", "URN", "VOLE", "WREN",
  "XEBEC", "YAK", "ZINC",
]

// After ZINC, the code words start again with ACORN2.
pub fn code_word(number: Size) -> Text {
  word = code_words[number % code_words.size]
  lap = number / code_words.size
  if lap == 0 { word } else { "{word}{lap + 1}" }
}

expect code_word(0) == "ACORN" and code_word(25) == "ZINC" and code_word(26) == "ACORN2"

test "no code word can be mistaken for another, or for one of the aunt's words" {
  // All of her words but STOP are in lower case.
  words = Set.of(List.filled_by(200, number => code_word(number)))
  expect words.size == 200 and words.all(word => word != "STOP" and word != word.lower_ascii())
}

// What's printed on the tile.
pub fn Tile.label(self) -> Text {
  match self {
    :word(word) => word
    :code(code) => code_word(code.number)
  }
}

pub fn Tile.is_code(self, number: Size) -> Bool { self is :code(code) and code.number == number }

pub spec fn tile_meaning(tile: Tile) -> [Text] {
  claim result.size >= 1

  match tile {
    :word(word) => [word]
    :code(code) => code.words.value
  }
}

// The words that these tiles are meant to stand for.
pub spec fn meaning(tiles: [Tile]) -> [Text] {
  claim result.size >= tiles.size

  last = tiles.last() else return []
  meaning(tiles[..tiles.size - 1]) + tile_meaning(last)
}

pub proof fn meaning_of_join(left: [Tile], right: [Tile]) {
  claim meaning(left + right) == meaning(left) + meaning(right)
}

pub proof fn meaning_of_parts(tiles: [Tile], start: Int, end: Int) {
  require 0 <= start <= end <= tiles.size
  claim meaning(tiles)
    == meaning(tiles[..start]) + meaning(tiles[start..end]) + meaning(tiles[end..])
}

// Returns `tiles` with `others` in place of the `size` tiles at `start`.
pub fn splice(tiles: [Tile], start: Size, size: Size, others: [Tile]) -> List<Tile> {
  require start + size <= tiles.size
  claim result == tiles[..start] + others + tiles[start + size..]
  claim if meaning(others) == meaning(tiles[start..start + size]) {
    meaning(result) == meaning(tiles)
  }

  proof meaning_of_parts(tiles, start, start + size)
  proof meaning_of_join(tiles[..start], others)
  var spliced = copy tiles[..start]
  spliced.extend(others)
  spliced.extend(tiles[start + size..])
  spliced
}

// One tile of several stands for fewer words than all of them do.
pub proof fn part_is_shorter(tiles: [Tile], at: Int) {
  require tiles.size >= 2, 0 <= at < tiles.size
  claim tile_meaning(tiles[at]).size < meaning(tiles).size
}
