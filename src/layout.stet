// Arranges a telegram's tiles in rows that fit the screen.
import ./desk { Direction }
import ./telegram { Line, Place, Telegram }
import ./tiles { Tile }

// A definition has its code word on its left, and a note of its worth on its right.
pub const name_width = 11
pub const note_width = 20
const min_columns_for_notes = 60

// The two headings, and the few entries that should fit below a double-spaced message.
const rows_beside_message = 6

pub data Cell { place: Place, column: Int, width: Int }
pub type Row = blank | message_heading | codebook_heading | tiles(List<Cell>)

pub fn has_notes(columns: Size) -> Bool { columns >= min_columns_for_notes }

// Each row has a tile, even if that's too wide for it.
fn wrap(line: Line, run: [Tile], left: Int, right: Int) -> List<List<Cell>> {
  var rows = List<List<Cell>>(), column = left
  for start, tile in run {
    width = tile.label().size + 2
    if rows.is_empty() or column + width > right {
      rows.push([])
      column = left
    }

    rows[rows.size - 1].push(Cell { place: Place { line, start }, column, width })
    column += width
  }

  rows
}

// `height` only decides whether the message is double-spaced. There may be more rows than that.
pub fn rows(telegram: Telegram, columns: Size, height: Size) -> List<Row> {
  // This goes by the original, so that the spacing doesn't change in the middle of a puzzle.
  plain_rows = wrap(:message, Telegram(telegram.original).message, 1, columns - 1)
  is_spaced = 2 * plain_rows.size + rows_beside_message <= height

  var laid: List<Row> = [:message_heading]
  for cells in wrap(:message, telegram.message, 1, columns - 1) {
    laid.push(:tiles(cells))
    if is_spaced { laid.push(:blank) }
  }

  laid.push(:codebook_heading)
  right = columns - 1 - if has_notes(columns) { note_width } else { 0 }
  for line in telegram.lines()[1..] {
    for cells in wrap(line, telegram.tiles(line), 1 + name_width, right) {
      laid.push(:tiles(cells))
    }
  }

  laid
}

// Returns the position of the row that has this tile, and the tile's cell.
pub fn locate(laid: [Row], place: Place) -> (Size, Cell) {
  for at, row in laid {
    if row is :tiles(cells) and cells.first_where(cell => cell.place == place) is some(cell) {
      return (at, cell)
    }
  }

  panic("every tile is laid out")
}

// The nearest tile in the row above or below.
pub fn neighbor(laid: [Row], place: Place, direction: Direction) -> Place? {
  (at, from) = locate(laid, place)
  beyond = if direction is :back { laid[..at].reversed() } else { copy laid[at + 1..] }
  :tiles(cells) = try beyond.first_where(row => row is :tiles(_)) else return none
  cells.min_by(cell => (2 * (cell.column - from.column) + cell.width - from.width).abs())?.place
}

// The first row to show, which keeps the cursor's row near the middle if they don't all fit.
pub fn first_visible(row_count: Size, cursor_row: Size, height: Size) -> Int {
  claim result >= 0
  claim if height > 0 and cursor_row < row_count { result <= cursor_row < result + height }

  (cursor_row - height / 2).clamp(0, max(row_count - height, 0))
}
