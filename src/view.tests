// A Session runs the view with no terminal.

test "the screen shows the message and the keys" {
  var app = App.new(1), session = ui.Session.new((80, 24))
  frame = session.render((edit provider) => with ui.View = edit provider { show(edit app) })
  expect frame.text().contains(app.puzzle.plain.original[..4].join(" "))
    and frame.text().contains("quit")
}
