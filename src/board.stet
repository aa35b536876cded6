// Draws the message and its codebook as tiles.
import extra/tui { Color, Frame, Style }
import ./desk { Desk }
import ./layout { Cell }
import ./opinion { Opinion }
import ./styles { bold, muted }
import ./telegram { Place, Telegram }
import ./tiles { Tile }
import ./wording { saving_in_color }

fn tile_style(tile: Tile, position: Size) -> Style {
  match tile {
    :word(_) => styles.word(position)
    :code(code) => styles.code(code.number)
  }
}

// A run of tiles that stands out. Its brackets show on a terminal without colors too.
type Highlight { place: Place, size: Size, style: Style, brackets: (Char, Char) }

const no_brackets = (' ', ' ')
const round_brackets = ('(', ')')
const square_brackets = ('[', ']')

fn selected(place: Place, size: Size) -> Highlight {
  Highlight { place, size, style: styles.cursor, brackets: square_brackets }
}

fn offered(place: Place, size: Size, style: Style = styles.offered) -> Highlight {
  Highlight { place, size, style, brackets: round_brackets }
}

fn ticked(place: Place, size: Size, style: Style = styles.ticked) -> Highlight {
  Highlight { place, size, style, brackets: square_brackets }
}

// The highlight at the cursor, and then the others in reading order. They may overlap.
fn highlights(desk: Desk) -> List<Highlight> {
  if desk.selection() is some((place, run)) {
    echoes = desk.telegram.occurrences(run).map(other => offered(other, run.size))
    return [selected(place, run.size)] + echoes
  }

  :choosing(choice) = desk.mode else return [
    Highlight { place: desk.cursor, size: 1, style: styles.cursor, brackets: no_brackets },
  ]

  size = choice.run.size
  at_cursor = if choice.is_ticked(desk.cursor) {
    ticked(desk.cursor, size, styles.ticked_cursor)
  } else {
    offered(desk.cursor, size, styles.cursor)
  }

  others = choice.candidates.filter(place => not choice.is_blocked(place)).map(place => {
    if choice.is_ticked(place) { ticked(place, size) } else { offered(place, size) }
  })

  [at_cursor] + others
}

// Orders the highlights from front to back. One that's partly hidden keeps only its style, so that
// every bracket is closed before the next opens.
fn layered(all: [Highlight]) -> List<Highlight> {
  var whole = List<Highlight>(), behind = List<Highlight>()
  for highlight in all {
    if whole.any(other => other.covers(highlight.place) or highlight.covers(other.place)) {
      behind.push(Highlight { ..highlight, brackets: no_brackets })
    } else {
      whole.push(highlight)
    }
  }

  whole + behind
}

fn Highlight.covers(self, place: Place) -> Bool {
  place.line == @place.line and @place.start <= place.start < @place.start + @size
}

fn draw_tile(edit frame: Frame, row: Int, telegram: Telegram, cell: Cell, layers: [Highlight]) {
  start = cell.place.start
  tile = telegram.tiles(cell.place.line)[start]
  highlight = layers.first_where(other => other.covers(cell.place))
    else return frame.put(cell.column, row, " {tile.label()} ", tile_style(tile, start))

  offset = start - highlight.place.start
  opening = if offset == 0 { highlight.brackets.0 } else { ' ' }
  closing = if offset == highlight.size - 1 { highlight.brackets.1 } else { ' ' }
  frame.put(cell.column, row, "{opening}{tile.label()}{closing}", highlight.style)
}

fn draw_heading(edit frame: Frame, row: Int, title: Str, pennies: Int) {
  frame.put(0, row, "─".repeat(frame.columns), muted)
  frame.put(2, row, " {title} {pennies}d ", bold)
}

fn draw_entry_margins(edit frame: Frame, row: Int, telegram: Telegram, number: Size) {
  frame.put(1, row, " {tiles.code_word(number)} ", styles.code(number))
  frame.put(layout.name_width - 1, row, "=", muted)
  if layout.has_notes(frame.columns) {
    uses = tui.Run { text: "{telegram.use_count(number)}× ".pad_start(5), style: muted }
    frame.put_row(frame.columns - layout.note_width, row, [
      uses,
      saving_in_color(telegram.worth(number)),
    ])
  }
}

// The postmistress's marks. A sign fits in the margin at any width, and the heading explains it.
table Mark | sign: Str | color: Color {
  keep     | "✓"       | :green
  strike   | "✗"       | :red
}

fn Mark.style(self) -> Style { Style { color: @color, bold: true } }

fn draw_mark(edit frame: Frame, row: Int, opinion: Opinion, number: Size) {
  mark: Mark = if opinion.kept.has(number) { :keep } else { :strike }
  frame.put(0, row, mark.sign, mark.style())
}

fn draw_codebook_heading(edit frame: Frame, row: Int, desk: Desk) {
  draw_heading(edit frame, row, "Codebook", desk.telegram.codebook_cost())
  if desk.opinion is none or desk.telegram.entries.is_empty() { return }
  for mark in Mark.all { frame.append(" {mark.sign} {mark.name} ", mark.style()) }
}

pub fn draw(edit frame: Frame, desk: Desk) {
  telegram = desk.telegram
  layers = layered(highlights(desk))
  rows = layout.rows(telegram, frame.columns, frame.rows)
  first = layout.first_visible(rows.size, layout.locate(rows, desk.cursor).0, frame.rows)
  for at, row in rows[first..].first_items(frame.rows) {
    match row {
      :blank => {}
      :message_heading => draw_heading(edit frame, at, "Message", telegram.message.size)
      :codebook_heading => draw_codebook_heading(edit frame, at, desk)
      :tiles(cells) => {
        if cells[0].place.line is :entry(number) and cells[0].place.start == 0 {
          draw_entry_margins(edit frame, at, telegram, number)
          if desk.opinion is some(opinion) { draw_mark(edit frame, at, opinion, number) }
        }

        for cell in cells { draw_tile(edit frame, at, telegram, cell, layers) }
      }
    }
  }

  // The tiles leave the last column free for these.
  if first > 0 { frame.put(frame.columns - 1, 0, "▲", Style {}) }
  if first + frame.rows < rows.size { frame.put(frame.columns - 1, frame.rows - 1, "▼", Style {}) }
}
