// Reads the screen back, first as text, and then as a terminal shows it, colors and all.
import colors { ColorSupport }
import extra/tui { Color, Frame, Style }

// The words alone, wherever the rows break.
pub fn in_one_line(text: Str) -> Text { text.words().list().join(" ") }

// The two rows below the board, on a screen of 24 rows and 80 columns or more.
pub fn status_on(screen: Str) -> Text { in_one_line(screen.lines()[20..22].join(" ")) }

// The saving that's quoted in the status rows.
pub fn quoted_saving(screen: Str) -> Int {
  status = status_on(screen)
  if status.contains("saves nothing") { return 0 }
  for (words, sign) in [("saves ", 1), ("you'll save ", 1), ("wastes ", -1), ("costs ", -1)] {
    if status.cut_text(words) is (_, some(rest)) {
      return sign * (rest.cut('d').0.to_int() else panic("a quote has no number: {status}"))
    }
  }

  panic("nothing is quoted: {status}")
}

// The positions of the rows that have tiles. The board begins at a heading, such as "── Message",
// and ends at an unbroken line.
pub fn board_rows(screen: Str) -> List<Size> {
  var found = List<Size>(), is_on_board = false
  for at, row in screen.lines() {
    if row.starts_with("──") {
      is_on_board = not row.starts_with("───")
    } else if is_on_board and not row.is_blank() {
      found.push(at)
    }
  }

  found
}

// An entry ends with a note, such as "3× saves 10d".
fn begins_note(word: Str) -> Bool { word.ends_with("×") }

// Reads the tiles off a screen that's wide enough to have each line in one row, in the form that
// `helpers.written` has.
pub fn tiles_on(screen: Str) -> Text {
  rows = screen.lines()
  lines = board_rows(screen).map(at => {
    words = rows[at].words().list()
    words.first_items(words.find_where(word => begins_note(word)) else words.size).join(" ")
  })

  lines.join("; ")
}

// Whether each bracket on the screen is closed by its own kind before the next opens.
pub fn has_paired_brackets(screen: Str) -> Bool {
  brackets = screen.char_list().filter(char => char is '(' | ')' | '[' | ']')
  brackets.chunks(2).all(pair => pair is ['(', ')'] | ['[', ']'])
}

// The code words that have this sign beside them, from the top of the codebook down.
pub fn marked(screen: Str, sign: Str) -> Text {
  rows = screen.lines().filter(row => row.starts_with(sign))
  rows.map(row => row.trim_prefix(sign).trim().cut(' ').0).join(" ")
}

pub fn star_count(screen: Str) -> Int { screen.count("★") }

// The message on a receipt.
pub fn decoded_on(receipt: Str) -> Text {
  (_, some(rest)) = receipt.cut_text("DEAR CHILD") else panic("there's no message: {receipt}")
  (middle, some(_)) = rest.cut_text("VEST") else panic("the message has no end: {receipt}")
  middle
}

// What's left of a frame once it has been sent to a terminal with these colors.
pub fn as_shown(frame: Frame, palette: ColorSupport) -> Frame {
  var display = tui.Display.new(tui.Modes { palette })
  var pane = tui.Pane.new(frame.columns, frame.rows, 0)
  _ = pane.push(display.draw(frame))
  pane.frame(0)
}

// A word on the screen. `is_name` is for the code word that an entry defines.
pub data Look { label: Text, style: Style, is_name: Bool = false }

const basic_colors: [Color] = [:black, :red, :green, :yellow, :blue, :magenta, :cyan, :white]

// The Linux console shows a bright background as the plain one, so those count as the same.
pub fn Look.background(self) -> Color {
  match if @style.reverse { @style.color } else { @style.background } {
    :numbered(number) if number < 16 => basic_colors[number % 8]
    color => color
  }
}

// Every tile on the board in reading order, including the code words in its margin.
pub fn looks_on(frame: Frame) -> List<Look> {
  rows = frame.runs()
  var looks = List<Look>()
  for at in board_rows(frame.text()) {
    for look in rows[at].flat_map(run => looks_in(run)) {
      if begins_note(look.label) { break }
      if look.label == "=" { looks[looks.size - 1].is_name = true } else { looks.push(look) }
    }
  }

  looks
}

fn looks_in(run: tui.Run) -> List<Look> {
  labels = run.text.split_in(ascii_set(" ()[]")).filter(label => not label.is_empty())
  labels.map(label => Look { label, style: run.style })
}

// The tiles in reverse video, if no other tile has their background.
pub fn standing_out(looks: [Look]) -> Text? {
  lit = looks.filter(look => look.style.reverse)
  others = looks.filter(look => not look.style.reverse).map(look => look.background())
  if lit.any(look => others.has(look.background())) { return none }
  lit.map(look => look.label).join(" ")
}
