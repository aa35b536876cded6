// What the screen shows, and what each key does.
import extra/term_ui as ui
import extra/tui { Run, Style }
import ./app { App, Round }
import ./board
import ./desk { Direction }
import ./help
import ./layout
import ./receipt
import ./score { Target, beats_clerk }
import ./status
import ./styles { bold, muted }

const wide_header_columns = 78

// The legend at the desk needs a third row on a screen that's narrower than this.
const wide_legend_columns = 80

const browsing_keys: [(Str, Str)] = [
  ("←↑↓→", "move"),
  ("Space", "start a run"),
  ("h", "hint"),
  ("a", "opinion"),
  ("t", "teach, for a star"),
  ("u", "undo"),
  ("r", "redo"),
  ("w", "wipe"),
  ("c", "clerk's codebook"),
  ("s", "send"),
  ("n", "next"),
  ("b", "back"),
  ("q", "quit"),
]

// This runs again after every key, so the state only changes inside handlers.
pub fn show(edit app: App) {
  ui.intercept_keys(event => {
    app.begin_key(if event is :key(:char(key), :plain) { key } else { none })
    false
  })

  header(app)
  match app.screen {
    :desk => desk_screen(edit app)
    :book(_, _, _) => book_screen(edit app)
    :receipt => receipt_screen(edit app)
    :help => help_screen(edit app)
  }

  if ui.is_pressed(:char('?')) { app.show_help() }
  if ui.is_pressed(:char('q')) {
    if app.has_unfinished_work() { app.is_confirming_quit = true } else { ui.quit() }
  }

  if app.is_confirming_quit { quit_dialog(edit app) }
}

fn quit_dialog(edit app: App) {
  ui.dialog("quit", "Leave the office?", () => {
    ui.text(" Your unfinished codebook won't be kept.")
    if ui.is_pressed(:char('y')) or ui.is_pressed(:char('q')) { ui.quit() }
    if ui.is_pressed(:char('n')) or ui.is_pressed(:escape) { app.is_confirming_quit = false }
    legend([("y", "quit"), ("n", "stay")])
  })
}

fn help_screen(edit app: App) {
  help.show()
  if ui.is_pressed(:escape) or ui.is_pressed(:char('?')) { app.show_desk() }
  legend([("Esc", "back to the telegram")], rows: 1)
}

fn desk_screen(edit app: App) {
  tile_board(edit app)
  match app.round().desk.mode {
    :browsing => browsing(edit app)
    :selecting(_) => selecting(edit app)
    :choosing(_) => choosing(edit app)
  }
}

fn book_screen(edit app: App) {
  if app.screen is :book(rival, book, origin) {
    banner = "The {rival.title}'s telegram, at {book.telegram.bill()}d"
    ui.label(banner, style: styles.rivals_banner, align: :center)
    tile_board(edit app)
    footer(status.meaning(app.desk_on_show()), [
      ("←↑↓→", "look around"),
      ("Esc", if origin is :receipt { "back to the receipt" } else { "back to your own" }),
    ])
  }

  if ui.is_pressed(:escape) or ui.is_pressed(:char('c')) or ui.is_pressed(:char('p')) {
    app.close_book()
  }
}

fn receipt_screen(edit app: App) {
  receipt.show(app.round())
  if app.round().desk.notice is not none {
    ui.column(padding: (1, 0), () => ui.styled_text(status.of(app.round().desk)))
  }

  if ui.is_pressed(:escape) { app.show_desk() }
  if ui.is_pressed(:enter) or ui.is_pressed(:char('n')) { app.next_round() }
  book_keys(edit app)
  legend([
    ("Enter", "next telegram"),
    ("Esc", "keep trying"),
    ("c", "clerk's codebook"),
    ("p", "postmistress's codebook"),
    ("q", "quit"),
  ])
}

fn book_keys(edit app: App) {
  if ui.is_pressed(:char('c')) { app.open_book(:clerk) }
  if ui.is_pressed(:char('p')) { app.open_book(:postmistress) }
}

fn browsing(edit app: App) {
  book_keys(edit app)
  if ui.is_pressed(:char('s')) { app.send() }
  if ui.is_pressed(:char('n')) { app.next_round() }
  if ui.is_pressed(:char('b')) { app.previous_round() }

  if ui.is_pressed(:char(' ')) or ui.is_pressed(:enter) { app.act(:start_selection) }
  if ui.is_pressed(:char('h')) { app.ask_for_hint() }
  if ui.is_pressed(:char('a')) { app.ask_for_opinion() }
  if ui.is_pressed(:char('t')) { app.ask_for_lesson() }
  if ui.is_pressed(:char('o')) { app.act(:spell_out) }
  if ui.is_pressed(:char('x')) { app.act(:strike) }
  if ui.is_pressed(:char('<')) { app.act(:stretch(:left)) }
  if ui.is_pressed(:char('>')) { app.act(:stretch(:right)) }
  if ui.is_pressed(:char('w')) { app.act(:wipe) }
  if ui.is_pressed(:char('u')) { app.act(:undo) }
  if ui.is_pressed(:char('r')) { app.act(:redo) }
  footer(status.of(app.round().desk), browsing_keys)
}

fn selecting(edit app: App) {
  if ui.is_pressed(:char(' ')) or ui.is_pressed(:enter) { app.act(:finish_selection) }
  if ui.is_pressed(:escape) { app.act(:cancel) }
  footer(status.of(app.round().desk), [
    ("←↑↓→", "stretch the run"),
    ("Space", "end it here"),
    ("Esc", "cancel"),
  ])
}

fn choosing(edit app: App) {
  if ui.is_pressed(:char(' ')) { app.act(:toggle) }
  if ui.is_pressed(:enter) { app.act(:confirm) }
  if ui.is_pressed(:escape) { app.act(:cancel) }
  footer(status.of(app.round().desk), [
    ("←→", "next place"),
    ("Space", "tick or untick"),
    ("Enter", "replace the [ticked] ones"),
    ("Esc", "cancel"),
  ])
}

// A narrow screen leaves out the title and the target, to keep the prices whole.
fn header(app: App) {
  ui.with_size(height: :fit, (columns, _) => {
    ui.row(padding: (1, 0), style: styles.header, () => {
      if columns >= wide_header_columns { ui.label("PENNIES FOR THE TELEGRAM", style: bold) }
      helped: Text = if app.helped_wins() > 0 { " ({app.helped_wins()} with help)" } else { "" }
      tally = "No. {app.current + 1} · won {app.wins()}{helped} · seed {app.seed}"
      ui.text(tally, align: :right, width: :fill)
    })

    prices(app.round(), columns)
  })
}

// The rivals' prices go on a row of their own, if there's no room beside the bill.
fn prices(round: Round, columns: Size) {
  bill = round.desk.telegram.bill()
  color: tui.Color = if beats_clerk(bill, round.puzzle) { :green } else { :usual }
  own = "Your bill {bill}d   "
  rivals = "Clerk {round.puzzle.clerks.bill()}d   Postmistress {round.puzzle.hers.bill()}d"
  has_room = own.size + rivals.size + 2 <= columns
  ui.row(padding: (1, 0), () => {
    ui.label(own, style: Style { color, bold: true })
    if has_room { ui.label(rivals) }
    ui.spacer()
    if columns >= wide_header_columns { target_label(round.score.target(bill, round.puzzle)) }
  })

  if not has_room { ui.row(padding: (1, 0), () => ui.label(rivals)) }
}

fn target_label(target: Target) {
  match target {
    :won_at(best) => ui.label("Won at {best}d", style: Style { color: :green })
    :send => ui.label("Press s to send it!", style: Style { color: :green, bold: true })
    :save(pennies) => ui.label("{pennies}d less to beat the clerk", style: muted)
  }
}

// The status and the keys always take the same room, so that the board holds still.
fn footer(take message: List<Run>, keys: [(Str, Str)]) {
  ui.separator()
  ui.column(height: :fixed(2), padding: (1, 0), () => ui.styled_text(message))
  ui.with_size(height: :fit, (columns, _) => {
    // The rules come first, so that they're never cut off. They list any keys that are.
    legend([("?", "rules")] + keys, rows: if columns >= wide_legend_columns { 2 } else { 3 })
  })
}

fn legend(keys: [(Str, Str)], rows: Size = 2) {
  // Spaces that don't break keep each key on the same row as what it does.
  runs = keys.flat_map(((key, action)) => [
    Run { text: key, style: styles.key },
    Run { text: " {action}".replace(" ", "\u{a0}") + "  ", style: muted },
  ])
  ui.column(height: :fixed(rows), padding: (1, 0), () => ui.styled_text(runs))
}

fn tile_board(edit app: App) {
  ui.with_size((columns, rows) => {
    if ui.is_pressed(:left) { app.move_cursor(:step(:back)) }
    if ui.is_pressed(:right) { app.move_cursor(:step(:forward)) }
    if ui.is_pressed(:up) { change_row(edit app, :back, columns, rows) }
    if ui.is_pressed(:down) { change_row(edit app, :forward, columns, rows) }
    if ui.is_pressed(:home) { app.move_cursor(:jump(:back)) }
    if ui.is_pressed(:end) { app.move_cursor(:jump(:forward)) }
    if ui.is_pressed(:tab) { app.move_cursor(:switch_section) }
    ui.canvas((edit frame) => board.draw(edit frame, app.desk_on_show()))
  })
}

fn change_row(edit app: App, direction: Direction, columns: Size, rows: Size) {
  desk = app.desk_on_show()
  if desk.mode is :choosing(_) { return app.move_cursor(:step(direction)) }

  laid = layout.rows(desk.telegram, columns, rows)
  if layout.neighbor(laid, desk.cursor, direction) is some(place) {
    app.move_cursor(:move_to(place))
  }
}
