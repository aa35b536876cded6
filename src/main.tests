// These tests run the real main on a fake terminal. Time is simulated, so waiting takes no time.
import sockets { FakeSignals }
import system { FakeEnv, FakeLog, FakeStdin, FakeStdout }
import unix { FakeTerminal }
import extra/tui
import ./play/game { coding, down, end, escape, home, left, right, up }
import ./screens { looks_on, standing_out }

with Env = FakeEnv.new(),
  Log = FakeLog.new(),
  Signals = FakeSignals.new(),
  Stdin = FakeStdin { input: [], stays_open: true },
  Stdout, Console = FakeStdout.new(),
  Terminal = FakeTerminal.new()

// The last screen that the program drew, before it gave the terminal back.
fn last_frame() -> tui.Frame {
  (drawn, _) = Stdout.out.cut_bytes("\x1b[?1049l")
  var pane = tui.Pane.new(80, 24, 0)
  _ = pane.push(drawn)
  pane.frame(0)
}

fn last_screen() -> Text { last_frame().text() }

test "q quits, and the terminal is put back" {
  // If the q were lost, the program would rightly keep running.
  run_as_written()
  Stdin.after(2s, "q")
  expect main() == 0 and Terminal.mode is :normal
  expect Stdout.out.contains("STOP")
}

test "quitting with unfinished work is a success, once it's confirmed" {
  run_as_written()
  Env.arguments = ["--seed", "1"]
  Stdin.after(1s, coding(25, 3) + "q")  // This codes "the prize marrow".
  Stdin.after(2s, "xws" + escape)
  Stdin.after(3s, "qq")
  expect main() == 0 and last_screen().contains("Your bill 56d")
}

test "Ctrl-C isn't a success" {
  run_as_written()
  Stdin.after(1s, "\x03")
  expect main() == 130
}

test "the terminal is put back after SIGTERM" {
  run_as_written()  // If the signal were lost, the program would rightly keep running.
  Signals.after(1s, :term)
  _ = main()
  expect Terminal.mode is :normal and Signals.exit_signal == :term
}

test "with no terminal, the game says so and fails" {
  Terminal.attached = false
  expect main() == 1 and Log.lines.any(line => line.contains("can't use the terminal"))
}

test "--seed chooses the messages" {
  run_as_written()
  Env.arguments = ["--seed", "1"]
  Stdin.after(1s, "q")
  expect main() == 0 and Stdout.out.contains("trombone") and Stdout.out.contains("58d")
}

test "on a terminal of 16 colors, no other tile has the cursor's background" {
  run_as_written()
  Env.arguments = ["--seed", "1"]
  Env.vars["TERM"] = each("xterm", "screen", "linux")
  Stdin.after(1s, right + right)
  Stdin.after(2s, "\x03")
  expect main() == 130
  expect standing_out(looks_on(last_frame())) == "STOP"
}

test "Esc cancels a move even if the next key comes right behind it" {
  run_as_written()
  Env.arguments = ["--seed", "1"]
  Stdin.after(1s, "h")
  Stdin.after(2s, escape + right)
  Stdin.after(3s, "\r")
  Stdin.after(4s, "\x03")
  expect main() == 130
  expect last_screen().contains("Your bill 58d") and last_screen().contains("Stretch the run")
}

// Every key that the game has, but for Esc and those that quit.
const other_keys: List<Text> = [up, down, right, left, home, end].map(key => "{key}")
  + "\t\r hoxurwsnbcp?at<>".char_list().map(key => "{key}")

// Esc is drawn often, since its byte also begins other keys.
type Key = escape | other(u8)

// The wait before a key.
table Pause | time: Duration {
  together  | 0ms
  brief     | 20ms
  long      | 1s
}

type Keystrokes = List<(Pause, Key)> where it.size <= 8

test "each key counts just once, however closely the keys follow each other" (strokes: Keystrokes) {
  run_as_written()
  set_time_limit(120s)
  Env.arguments = ["--seed", "1"]

  // The same game is played beside the program, with one whole key at a time.
  var app = App(1), session = ui.Session.new((80, 24)), time = 1s
  for (pause, key) in strokes {
    typed = if key is :other(pick) { other_keys[pick % other_keys.size] } else { escape }
    time += pause.time
    Stdin.after(time, typed)
    session.send_keys(typed)
    _ = session.render((edit provider) => with ui.View = edit provider { view.show(edit app) })
  }

  Stdin.after(time + 1s, "\x03")
  expect main() == 130
  expected = session.render((edit provider) => with ui.View = edit provider { view.show(edit app) })
  expect last_screen() == expected.text()
}

test "a seed that's out of range is refused" {
  Env.arguments = ["--seed", each("-1", "4294967296", "x")]
  expect main() == 2
}
