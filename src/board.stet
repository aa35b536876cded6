// Draws the message and its codebook as tiles.
import extra/tui { Color, Frame, Style }
import ./desk { Desk }
import ./layout { Cell }
import ./opinion { Opinion }
import ./telegram { Place, Telegram }
import ./tiles { Tile }

pub const muted = Style { dim: true }

// A terminal with 16 colors shows the nearest that it has, and the Linux console has no bright
// backgrounds. So each kind of tile keeps to hues of its own there: white for words, yellow for the
// cursor, green for ticked places, cyan for the other places, and red, blue or magenta for codes.

// Neighboring words have different shades, to show where one tile ends.
const papers: [Color; 2] = [:numbered(255), :numbered(252)]

const inks: [Color; 8] = [
  :numbered(124),
  :numbered(26),
  :numbered(90),
  :numbered(166),
  :numbered(60),
  :numbered(161),
  :numbered(57),
  :numbered(95),
]

fn code_style(number: Size) -> Style {
  Style { color: :numbered(231), background: inks[number % inks.size], bold: true }
}

fn tile_style(tile: Tile, position: Size) -> Style {
  match tile {
    :word(_) => Style { color: :numbered(16), background: papers[position % 2] }
    :code(code) => code_style(code.number)
  }
}

// Whatever the cursor is on is in reverse video, so that it shows on a terminal without colors.
fn lit(color: u8) -> Style {
  Style { color: :numbered(color), background: :numbered(16), reverse: true, bold: true }
}

// A run of tiles that stands out. Its brackets say the same as its color does.
type Highlight { place: Place, size: Size, style: Style, brackets: (Char, Char) }

const no_brackets = (' ', ' ')

fn tinted(color: u8) -> Style { Style { color: :numbered(16), background: :numbered(color) } }

fn offered(place: Place, size: Size, style: Style = tinted(117)) -> Highlight {
  Highlight { place, size, style, brackets: ('(', ')') }
}

// The underline shows on a terminal without colors, even where a place has lost its brackets. The
// Linux console draws it as cyan text, which has to be bold to be read on green.
const to_replace = Style { ..tinted(114), underline: true, bold: true }

fn ticked(place: Place, size: Size, style: Style = to_replace) -> Highlight {
  Highlight { place, size, style, brackets: ('[', ']') }
}

// The highlight at the cursor, and then the others in reading order. They may overlap.
fn highlights(desk: Desk) -> List<Highlight> {
  if desk.selection() is some((place, run)) {
    echoes = desk.telegram.occurrences(run).map(other => offered(other, run.size))
    return [ticked(place, run.size, lit(214))] + echoes
  }

  :choosing(choice) = desk.mode
    else return [Highlight { place: desk.cursor, size: 1, style: lit(214), brackets: no_brackets }]

  size = choice.run.size
  at_cursor = if choice.is_ticked(desk.cursor) {
    ticked(desk.cursor, size, lit(154))
  } else {
    offered(desk.cursor, size, lit(214))
  }

  others = choice.candidates.filter(place => not choice.is_blocked(place)).map(place => {
    if choice.is_ticked(place) { ticked(place, size) } else { offered(place, size) }
  })

  [at_cursor] + others
}

// Orders the highlights from front to back. One that's partly hidden keeps only its style, so that
// every bracket is closed before the next opens.
fn layered(all: [Highlight]) -> List<Highlight> {
  var whole = List<Highlight>(), behind = List<Highlight>()
  for highlight in all {
    if whole.any(other => other.covers(highlight.place) or highlight.covers(other.place)) {
      behind.push(Highlight { ..highlight, brackets: no_brackets })
    } else {
      whole.push(highlight)
    }
  }

  whole + behind
}

fn Highlight.covers(self, place: Place) -> Bool {
  place.line == @place.line and @place.start <= place.start < @place.start + @size
}

fn draw_tile(edit frame: Frame, row: Int, telegram: Telegram, cell: Cell, layers: [Highlight]) {
  start = cell.place.start
  tile = telegram.tiles(cell.place.line)[start]
  highlight = layers.first_where(other => other.covers(cell.place))
    else return frame.put(cell.column, row, " {tile.label()} ", tile_style(tile, start))

  opening = if start == highlight.place.start { highlight.brackets.0 } else { ' ' }
  closing = if start == highlight.place.start + highlight.size - 1 {
    highlight.brackets.1
  } else {
    ' '
  }

  frame.put(cell.column, row, "{opening}{tile.label()}{closing}", highlight.style)
}

fn draw_heading(edit frame: Frame, row: Int, title: Str, pennies: Int) {
  frame.put(0, row, "─".repeat(frame.columns), muted)
  frame.put(2, row, " {title} {pennies}d ", Style { bold: true })
}

// Says what a saving comes to, even if it's nothing or less.
pub fn describe_saving(pennies: Int) -> tui.Run {
  if pennies > 0 {
    tui.Run { text: "saves {pennies}d", style: Style { color: :green } }
  } else if pennies == 0 {
    tui.Run { text: "saves nothing", style: Style { color: :yellow } }
  } else {
    tui.Run { text: "wastes {-pennies}d", style: Style { color: :red } }
  }
}

fn draw_entry_margins(edit frame: Frame, row: Int, telegram: Telegram, number: Size) {
  frame.put(1, row, " {tiles.code_word(number)} ", code_style(number))
  frame.put(layout.name_width - 1, row, "=", muted)
  if layout.has_notes(frame.columns) {
    uses = tui.Run { text: "{telegram.use_count(number)}× ".pad_start(5), style: muted }
    frame.put_row(frame.columns - layout.note_width, row, [
      uses,
      describe_saving(telegram.worth(number)),
    ])
  }
}

// The postmistress's marks. A sign fits in the margin at any width, and the heading explains it.
table Mark | sign: Str | color: Color {
  keep     | "✓"       | :green
  strike   | "✗"       | :red
}

fn Mark.style(self) -> Style { Style { color: @color, bold: true } }

fn draw_mark(edit frame: Frame, row: Int, opinion: Opinion, number: Size) {
  mark: Mark = if opinion.kept.has(number) { :keep } else { :strike }
  frame.put(0, row, mark.sign, mark.style())
}

fn draw_codebook_heading(edit frame: Frame, row: Int, desk: Desk) {
  draw_heading(edit frame, row, "Codebook", desk.telegram.codebook_cost())
  if desk.opinion is none or desk.telegram.entries.is_empty() { return }
  for mark in Mark.all { frame.append(" {mark.sign} {mark.name} ", mark.style()) }
}

pub fn draw(edit frame: Frame, desk: Desk) {
  telegram = desk.telegram
  layers = layered(highlights(desk))
  rows = layout.rows(telegram, frame.columns, frame.rows)
  first = layout.first_visible(rows.size, layout.locate(rows, desk.cursor).0, frame.rows)
  for at, row in rows[first..].first_items(frame.rows) {
    match row {
      :blank => {}
      :message_heading => draw_heading(edit frame, at, "Message", telegram.message.size)
      :codebook_heading => draw_codebook_heading(edit frame, at, desk)
      :tiles(cells) => {
        if cells[0].place.line is :entry(number) and cells[0].place.start == 0 {
          draw_entry_margins(edit frame, at, telegram, number)
          if desk.opinion is some(opinion) { draw_mark(edit frame, at, opinion, number) }
        }

        for cell in cells { draw_tile(edit frame, at, telegram, cell, layers) }
      }
    }
  }

  // The tiles leave the last column free for these.
  if first > 0 { frame.put(frame.columns - 1, 0, "▲", Style {}) }
  if first + frame.rows < rows.size { frame.put(frame.columns - 1, frame.rows - 1, "▼", Style {}) }
}
