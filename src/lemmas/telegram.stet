// Lemmas about what a move, a strike or a stretch does to a line.
part of telegram

// Tiles are copied until a place begins.
proof fn coded_copies(
  row: [Tile],
  from: Int,
  to: Int,
  line: Line,
  places: [Place],
  size: Int,
  code: Tile,
) {
  require 0 <= from <= to <= row.size, size >= 1
  require every place in places { place.line != line or place.start >= to }
  claim coded(row, from, line, places, size, code)
    == row[from..to] + coded(row, to, line, places, size, code)
  decreases to - from

  if from < to { coded_copies(row, from + 1, to, line, places, size, code) }
}

// Coding the first place after all the others comes to the same as reading from left to right.
proof fn coded_first_last(row: [Tile], line: Line, places: [Place], size: Int, code: Tile) {
  require size >= 1, places.size >= 1, are_apart(places, size)
  require places[0].line != line or places[0].start + size <= row.size

  spec start = places[0].start
  spec others_done = coded(row, 0, line, places[1..], size, code)
  claim if places[0].line == line {
    start + size <= others_done.size
      and coded(row, 0, line, places, size, code)
        == others_done[..start] + [code] + others_done[start + size..]
  } else {
    coded(row, 0, line, places, size, code) == others_done
  }

  if places[0].line == line {
    coded_copies(row, 0, start + size, line, places[1..], size, code)
    coded_copies(row, 0, start, line, places, size, code)
  }
}

proof fn nothing_to_spell(row: [Tile], number: Size, definition: [Tile]) {
  require every tile in row { not tile.is_code(number) }
  claim spelled_out(row, number, definition) == row
}

// Spelling one tile out before the rest makes no difference in the end.
proof fn one_spelled_early(row: [Tile], at: Int, number: Size, definition: [Tile]) {
  require 0 <= at < row.size, row[at].is_code(number)
  require every tile in definition { not tile.is_code(number) }
  claim spelled_out(row[..at] + definition + row[at + 1..], number, definition)
    == spelled_out(row, number, definition)

  nothing_to_spell(definition, number, definition)
}

proof fn merging_keeps_meaning(row: [Tile], pair: [Tile], longer: Tile) {
  require meaning(pair) == tile_meaning(longer)
  claim meaning(merged(row, pair, longer)) == meaning(row)
  decreases row.size

  if row.size >= 2 {
    size = if row[..2] == pair { 2 } else { 1 }
    first = if row[..2] == pair { longer } else { row[0] }
    merging_keeps_meaning(row[size..], pair, longer)
    tiles.meaning_of_join([first], merged(row[size..], pair, longer))
    tiles.meaning_of_join(row[..size], row[size..])
  }
}

// Only a definition that's just the pair would shrink to one tile.
proof fn merging_leaves_two(row: [Tile], pair: [Tile], longer: Tile) {
  require row.size >= 2, row != pair
  claim merged(row, pair, longer).size >= 2
}

// Each tile of the code takes one other with it, and none is left with its old meaning.
proof fn merging_takes_every_use(row: [Tile], stretch: Stretch, longer: Tile) {
  require is_paired(row, stretch), not stretch.neighbor.is_code(stretch.code.number)
  require every tile in row {
    if tile.is_code(stretch.code.number) { tile == :code(stretch.code) }
  }

  spec after = merged(row, pair_of(stretch), longer)
  claim after.size == row.size - uses_in(row, stretch.code.number)
  claim every tile in after {
    tile == longer or (row.has(tile) and not tile.is_code(stretch.code.number))
  }

  decreases row.size

  if row.size >= 2 {
    size = if row[..2] == pair_of(stretch) { 2 } else { 1 }
    merging_takes_every_use(row[size..], stretch, longer)
  }
}

// Whether two codebooks have the same codes, but for the one that has become `longer`.
spec fn is_redefined(before: Map<Size, Entry>, after: Map<Size, Entry>, longer: Code) -> Bool {
  every number, entry in before {
    after.has(number)
      and after[number].code == if number == longer.number { longer } else { entry.code }
  }
}

proof fn merging_keeps_codes_defined(
  row: [Tile],
  stretch: Stretch,
  before: Map<Size, Entry>,
  after: Map<Size, Entry>,
  longer: Code,
) {
  require is_paired(row, stretch), not stretch.neighbor.is_code(stretch.code.number)
  require are_defined(row, before), before.get(longer.number)?.code == stretch.code
  require longer.number == stretch.code.number, is_redefined(before, after, longer)
  claim are_defined(merged(row, pair_of(stretch), :code(longer)), after)
}
