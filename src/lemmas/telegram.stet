// Lemmas about what a move does to a line.
part of telegram

// Tiles are copied until a place begins.
proof fn coded_copies(
  row: [Tile],
  from: Int,
  to: Int,
  line: Line,
  places: [Place],
  size: Int,
  code: Tile,
) {
  require 0 <= from <= to <= row.size, size >= 1
  require every place in places { place.line != line or place.start >= to }
  claim coded(row, from, line, places, size, code)
    == row[from..to] + coded(row, to, line, places, size, code)
  decreases to - from

  if from < to { coded_copies(row, from + 1, to, line, places, size, code) }
}

// Coding the first place after all the others comes to the same as reading from left to right.
proof fn coded_first_last(row: [Tile], line: Line, places: [Place], size: Int, code: Tile) {
  require size >= 1, places.size >= 1, are_apart(places, size)
  require places[0].line != line or places[0].start + size <= row.size

  spec start = places[0].start
  spec others_done = coded(row, 0, line, places[1..], size, code)
  claim if places[0].line == line {
    start + size <= others_done.size
      and coded(row, 0, line, places, size, code)
        == others_done[..start] + [code] + others_done[start + size..]
  } else {
    coded(row, 0, line, places, size, code) == others_done
  }

  if places[0].line == line {
    coded_copies(row, 0, start + size, line, places[1..], size, code)
    coded_copies(row, 0, start, line, places, size, code)
  }
}

proof fn nothing_to_spell(row: [Tile], number: Size, definition: [Tile]) {
  require every tile in row { not tile.is_code(number) }
  claim spelled_out(row, number, definition) == row
}

// Spelling one tile out before the rest makes no difference in the end.
proof fn one_spelled_early(row: [Tile], at: Int, number: Size, definition: [Tile]) {
  require 0 <= at < row.size, row[at].is_code(number)
  require every tile in definition { not tile.is_code(number) }
  claim spelled_out(row[..at] + definition + row[at + 1..], number, definition)
    == spelled_out(row, number, definition)

  nothing_to_spell(definition, number, definition)
}
