// Reads the board back as a terminal shows it, colors and all.
import colors { ColorSupport }
import extra/tui { Color, Frame, Style }

// What's left of a frame once it has been sent to a terminal with these colors.
pub fn as_shown(frame: Frame, palette: ColorSupport) -> Frame {
  var display = tui.Display.new(tui.Modes { palette })
  var pane = tui.Pane.new(frame.columns, frame.rows, 0)
  _ = pane.push(display.draw(frame))
  pane.frame(0)
}

// A word on the screen. `is_name` is for the code word that an entry defines.
pub data Look { label: Text, style: Style, is_name: Bool = false }

const basic_colors: [Color] = [:black, :red, :green, :yellow, :blue, :magenta, :cyan, :white]

// The Linux console shows a bright background as the plain one, so those count as the same.
pub fn Look.background(self) -> Color {
  match if @style.reverse { @style.color } else { @style.background } {
    :numbered(number) if number < 16 => basic_colors[number % 8]
    color => color
  }
}

// Every tile on the board in reading order, including the code words in its margin.
pub fn looks_on(frame: Frame) -> List<Look> {
  var looks = List<Look>(), is_on_board = false
  for runs in frame.runs() {
    row = runs.map(run => run.text).join("")
    if row.starts_with("──") { is_on_board = not row.starts_with("───") }
    if row.starts_with("──") or not is_on_board { continue }

    for look in runs.flat_map(run => looks_in(run)) {
      if look.label.ends_with("×") { break }  // An entry ends with a note, such as "3× saves 10d".
      if look.label == "=" { looks[looks.size - 1].is_name = true } else { looks.push(look) }
    }
  }

  looks
}

fn looks_in(run: tui.Run) -> List<Look> {
  labels = run.text.split_in(ascii_set(" ()[]")).filter(label => not label.is_empty())
  labels.map(label => Look { label, style: run.style })
}

// The tiles in reverse video, if no other tile has their background.
pub fn standing_out(looks: [Look]) -> Text? {
  lit = looks.filter(look => look.style.reverse)
  others = looks.filter(look => not look.style.reverse).map(look => look.background())
  if lit.any(look => others.has(look.background())) { return none }
  lit.map(look => look.label).join(" ")
}
