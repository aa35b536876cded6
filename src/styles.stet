// The colors that the game mixes for itself, and the styles that its screens share.
import extra/tui { Color, Style }

// A terminal with 16 colors shows the nearest that it has, and the Linux console has no bright
// backgrounds. So each kind of tile keeps to hues of its own there.

// Plain words are white.
const chalk: Color = :numbered(255)
const pale_gray: Color = :numbered(252)

// The cursor is yellow.
const amber: Color = :numbered(214)
const lime_yellow: Color = :numbered(154)

// Ticked places are green.
const leaf_green: Color = :numbered(114)

// The other places are cyan.
const sky_cyan: Color = :numbered(117)

// Codes are red, blue or magenta.
const brick_red: Color = :numbered(124)
const orange_red: Color = :numbered(166)
const rose_red: Color = :numbered(161)
const clay_red: Color = :numbered(95)
const royal_blue: Color = :numbered(26)
const slate_blue: Color = :numbered(60)
const violet_blue: Color = :numbered(57)
const plum_magenta: Color = :numbered(90)

// These are for lettering, and for the rest of the screen.
const black: Color = :numbered(16)
const white: Color = :numbered(231)
const maroon: Color = :numbered(88)
const navy: Color = :numbered(25)
const cream: Color = :numbered(230)

// Neighboring words have different shades, to show where one tile ends.
const papers: [Color; 2] = [chalk, pale_gray]

pub const inks: [Color; 8] = [
  brick_red,
  royal_blue,
  plum_magenta,
  orange_red,
  slate_blue,
  rose_red,
  violet_blue,
  clay_red,
]

pub fn word(position: Size) -> Style { Style { color: black, background: papers[position % 2] } }

pub fn code(number: Size) -> Style {
  Style { color: white, background: inks[number % inks.size], bold: true }
}

// Whatever the cursor is on is in reverse video, so that it shows on a terminal without colors.
pub const cursor = Style { color: amber, background: black, reverse: true, bold: true }
pub const ticked_cursor = Style { ..cursor, color: lime_yellow }

// The underline shows on a terminal without colors, even where a place has lost its brackets. The
// Linux console draws it as cyan text, which has to be bold to be read on green.
pub const ticked = Style { color: black, background: leaf_green, underline: true, bold: true }
pub const offered = Style { color: black, background: sky_cyan }

pub const header = Style { color: white, background: maroon }
pub const rivals_banner = Style { color: white, background: navy, bold: true }
pub const decoded_message = Style { color: black, background: cream }

pub const bold = Style { bold: true }
pub const muted = Style { dim: true }
pub const key = Style { color: :cyan, bold: true }
pub const notice = Style { color: :yellow }

pub fn saving(pennies: Int) -> Style {
  match pennies.sign() {
    1 => Style { color: :green }
    0 => Style { color: :yellow }
    else => Style { color: :red }
  }
}
