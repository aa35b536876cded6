// What the screen shows, and what each key does.
import extra/term_ui as ui
import extra/tui { Run, Style }
import ./app { App }
import ./board { muted }
import ./desk { Desk, Direction }
import ./layout
import ./status

const bold = Style { bold: true }

const browsing_keys: [(Str, Str)] = [
  ("←↑↓→", "move"),
  ("Space", "start a run"),
  ("h", "hint"),
  ("u", "undo"),
  ("r", "redo"),
  ("w", "wipe"),
  ("c", "clerk's codebook"),
  ("q", "quit"),
]

// This runs again after every key, so the state only changes inside handlers.
pub fn show(edit app: App) {
  // A notice lasts until the next key.
  ui.intercept_keys(_ => {
    app.desk.notice.clear()
    false
  })

  header(app)
  match app.screen {
    :desk => desk_screen(edit app)
    :book(_, _) => book_screen(edit app)
  }

  if ui.is_pressed(:char('q')) { ui.quit() }
}

fn desk_screen(edit app: App) {
  tile_board(edit app.desk)
  match app.desk.mode {
    :browsing => browsing(edit app)
    :selecting(_) => selecting(edit app.desk)
    :choosing(_) => choosing(edit app.desk)
  }
}

fn book_screen(edit app: App) {
  if edit app.screen is :book(rival, book) {
    banner = "The {rival.title}'s telegram, at {book.telegram.bill()}d"
    ui.label(
      banner,
      style: Style { color: :numbered(231), background: :numbered(25), bold: true },
      align: :center,
    )
    tile_board(edit book)
    footer(status.meaning(book), [("←↑↓→", "look around"), ("Esc", "back to your own")])
  }

  if ui.is_pressed(:escape) or ui.is_pressed(:char('c')) { app.screen = :desk }
}

fn browsing(edit app: App) {
  if ui.is_pressed(:char('c')) { app.open_book(:clerk) }

  edit desk = app.desk
  if ui.is_pressed(:char(' ')) or ui.is_pressed(:enter) { desk.start_selection() }
  if ui.is_pressed(:char('h')) { desk.ask_for_hint() }
  if ui.is_pressed(:char('o')) { desk.spell_out() }
  if ui.is_pressed(:char('x')) { desk.strike() }
  if ui.is_pressed(:char('w')) { desk.wipe() }
  if ui.is_pressed(:char('u')) { desk.undo() }
  if ui.is_pressed(:char('r')) { desk.redo() }
  footer(status.of(desk), browsing_keys)
}

fn selecting(edit desk: Desk) {
  if ui.is_pressed(:char(' ')) or ui.is_pressed(:enter) { desk.finish_selection() }
  if ui.is_pressed(:escape) { desk.cancel() }
  footer(status.of(desk), [
    ("←↑↓→", "stretch the run"),
    ("Space", "end it here"),
    ("Esc", "cancel"),
  ])
}

fn choosing(edit desk: Desk) {
  if ui.is_pressed(:char(' ')) { desk.toggle() }
  if ui.is_pressed(:enter) { desk.confirm() }
  if ui.is_pressed(:escape) { desk.cancel() }
  footer(status.of(desk), [
    ("←→", "next place"),
    ("Space", "tick or untick"),
    ("Enter", "replace the [ticked] ones"),
    ("Esc", "cancel"),
  ])
}

fn header(app: App) {
  ui.row(padding: (1, 0), style: Style { color: :numbered(231), background: :numbered(88) }, () => {
    ui.label("PENNIES FOR THE TELEGRAM", style: bold)
    ui.spacer()
    ui.label("seed {app.seed}")
  })

  ui.row(gap: 3, padding: (1, 0), () => {
    ui.label("Your bill {app.desk.telegram.bill()}d", style: bold)
    ui.label("Clerk {app.puzzle.clerks.bill()}d")
    ui.label("Postmistress {app.puzzle.record.bill()}d")
  })
}

// The status and the keys always take the same room, so that the board holds still.
fn footer(take message: List<Run>, keys: [(Str, Str)]) {
  ui.separator()
  ui.column(height: :fixed(2), padding: (1, 0), () => ui.styled_text(message))

  // Spaces that don't break keep each key on the same row as what it does.
  legend = keys.flat_map(((key, action)) => [
    Run { text: key, style: Style { color: :cyan, bold: true } },
    Run { text: " {action}".replace(" ", "\u{a0}") + "  ", style: muted },
  ])
  ui.column(height: :fixed(2), padding: (1, 0), () => ui.styled_text(legend))
}

fn tile_board(edit desk: Desk) {
  ui.with_size((columns, rows) => {
    if ui.is_pressed(:left) { desk.step(:back) }
    if ui.is_pressed(:right) { desk.step(:forward) }
    if ui.is_pressed(:up) { change_row(edit desk, :back, columns, rows) }
    if ui.is_pressed(:down) { change_row(edit desk, :forward, columns, rows) }
    if ui.is_pressed(:home) { desk.jump(:back) }
    if ui.is_pressed(:end) { desk.jump(:forward) }
    if ui.is_pressed(:tab) { desk.switch_section() }
    ui.canvas((edit frame) => board.draw(edit frame, desk))
  })
}

fn change_row(edit desk: Desk, direction: Direction, columns: Size, rows: Size) {
  if desk.mode is :choosing(_) { return desk.step(direction) }

  laid = layout.rows(desk.telegram, columns, rows)
  if layout.neighbor(laid, desk.cursor, direction) is some(place) { desk.move_to(place) }
}
