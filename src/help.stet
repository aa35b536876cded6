// The page of rules and keys.
import extra/term_ui as ui
import extra/tui { Style }

const rules = "Every tile costs a penny (1d). Turn a run of tiles into a code, and it's one tile wherever you use it. Its entry in the codebook costs 1d for the code word and 1d for each tile in it. Entries can contain other codes, but never themselves. The clerk always grabs the biggest saving first, and on every message there's a cheaper way."

const keys: [(Str, Str)] = [
  ("Arrows", "move. Home and End jump, and Tab visits the codebook"),
  ("Space", "start a run, end it, and then tick or untick its occurrences"),
  ("Enter", "replace the ticked occurrences. Esc cancels"),
  ("", "To reuse a code, select a run that's the same as its entry"),
  ("o", "open one code tile, putting its definition in its place"),
  ("x", "strike a code out, everywhere"),
  ("u r w", "undo, redo, or wipe the form clean"),
  ("h", "ask the clerk for a hint"),
  ("s", "send the telegram. You can try again as often as you like"),
  ("c p", "see the clerk's codebook, or after sending, the postmistress's"),
  ("n b", "go to the next telegram or back. Your work is kept till you quit"),
  ("q", "quit"),
]

pub fn show() {
  ui.panel("How to play", height: :fill, padding: (1, 0), () => ui.scroll("help", () => {
    ui.text(rules)
    ui.label("")
    for (key, action) in keys {
      ui.row(() => {
        ui.label(key, style: Style { color: :cyan, bold: true }, width: :fixed(8))
        ui.text(action, width: :fill)
      })
    }
  }))
}
