// Types into the built program, PROGRAM, on a terminal of its own, and checks what it draws.
import exec
import net
import settings
import tasks
import extra/tui

// Plays the program's output on `screen`, which is a terminal emulator, until that shows `text`.
fn wait_for(terminal: net.Conn, edit screen: tui.Pane, text: Str) {
  while not screen.frame(0).text().contains(text) {
    output = tasks.limit_waits(10s, () => terminal.next()) catch _ { none }
    _ = screen.push(output else panic("it didn't show {text}, but {screen.frame(0).text()}"))
  }
}

fn main() {
  program = settings.program("PROGRAM") else panic("PROGRAM isn't set")
  options = exec.Start {
    input: :terminal,
    output: :terminal,
    rows: 24,
    columns: 80,
    input_permit: exec.any_input(),
  }

  :started(child) = exec.start(program, options) else panic("it didn't start")
  terminal = Exec.stream(child, :input) else panic("it has no terminal")
  var screen = tui.Pane.new(80, 24, 0)
  wait_for(terminal, edit screen, "Codebook 0d")
  terminal.add("h\rs".bytes)
  wait_for(terminal, edit screen, "Decoded at the other end")

  // The messages are at their longest from the sixth on.
  for number in 2..=8 {
    terminal.add("n".bytes)
    wait_for(terminal, edit screen, "No. {number} ")
  }

  // The greeting comes only once, so its code can be stretched over the whole message.
  terminal.add((" \x1b[C \r" + ">".repeat(250)).bytes)
  wait_for(terminal, edit screen, "no tile to the right")
  wait_for(terminal, edit screen, "Message 1d")
  terminal.add("u".repeat(250).bytes)
  wait_for(terminal, edit screen, "nothing to undo")
  wait_for(terminal, edit screen, "Codebook 0d")

  // Her steps from the plain message all make codes, so Enter takes each. Once she has none
  // left, Enter starts a run, and Esc cancels that.
  terminal.add("att".bytes)
  wait_for(terminal, edit screen, "steps are left")
  terminal.add(("\r\x1bt".repeat(20)).bytes)
  wait_for(terminal, edit screen, "nothing to teach")
  terminal.add("s".bytes)
  wait_for(terminal, edit screen, "won 1 (1 with help)")

  terminal.add("p".bytes)
  wait_for(terminal, edit screen, "The postmistress's telegram")
  terminal.add("q".bytes)
  wait_for(terminal, edit screen, "Leave the office?")
  terminal.add("y".bytes)

  // Read to the end, since it can't end while the terminal's buffer is full.
  while tasks.limit_waits(10s, () => terminal.next()) is not none {}
  if not exec.wait_for_end(child) is :exited(0) { panic("it didn't end cleanly") }
}
