// What the screen shows, and what each key does.
import extra/term_ui as ui
import ./app { App }

pub fn show(edit app: App) {
  ui.panel("Pennies for the Telegram", height: :fill, () => {
    ui.label("Your bill: {app.puzzle.plain.bill()}d. The clerk's: {app.puzzle.clerks.bill()}d")
    ui.text(app.puzzle.plain.read_back().join(" "))
  })

  if ui.is_pressed(:char('q'), help: "quit") { ui.quit() }
  ui.key_help()
}
