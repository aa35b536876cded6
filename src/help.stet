// The page of rules and keys.
import extra/term_ui as ui
import ./styles

// The page only just fits a screen of 80 by 24.
const rules = "Every tile costs a penny (1d). Turn a run of tiles into a code, and it's one tile wherever you use it. Its entry costs 1d for the code word and 1d for each tile in it. Entries can contain other codes, but never themselves. The clerk grabs the biggest saving first, and there's always a cheaper way."

const scoring = "Her steps and codebook cost a star, so t and p warn you: press again to go on. The round then earns two stars at most, or four if you beat her, and a win is “with help”. Both are free once you've sent her price unaided."

const keys: [(Str, Str)] = [
  ("Arrows", "move. Home and End jump, and Tab visits the codebook"),
  ("Space", "start a run, end it, and tick or untick its places. Esc cancels"),
  ("Enter", "replace the ticked places. A run that matches an entry reuses it"),
  ("o x", "open one code tile, or strike a code out everywhere"),
  ("< >", "stretch a code left or right, over a tile that's always beside it"),
  ("u r w", "undo, redo, or wipe the form clean"),
  ("s n b", "send the telegram, as often as you like, or go to the next or back"),
  ("q", "quit. Until then, your work on every telegram is kept"),
  ("h", "ask the clerk for a hint, which is free"),
  ("a", "ask the postmistress which codes to keep ✓ or strike ✗, also free"),
  ("t", "have her teach you one step toward her codebook"),
  ("c p", "see the clerk's codebook, or after sending, the postmistress's"),
]

pub fn show() {
  ui.panel("How to play", height: :fill, padding: (1, 0), () => ui.scroll("help", () => {
    ui.text(rules)
    for (key, action) in keys {
      ui.row(() => {
        ui.label(key, style: styles.key, width: :fixed(8))
        ui.text(action, width: :fill)
      })
    }

    ui.text(scoring)
  }))
}
