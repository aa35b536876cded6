// pennies [--seed N]
//
// Plays Pennies for the Telegram on the terminal.
import cli
import io
import screen_io { ScreenIo }
import terminal
import extra/term_ui as ui
import ./app { App }
import ./view

// A puzzle about shortening your aunt's telegrams with code words.
data Options {
  seed: u32?,  // play the messages of an earlier game, whose seed was at the top of its screen
}

Options is cli.Cli { seed as "--seed N" }

// A fresh seed is below this, so that it's easy to note down.
const fresh_seeds = 100_000

// How long the program has to finish after a signal such as SIGTERM.
const time_to_stop = 5s

// The game has no Alt keys, so Esc with a key right behind it is two keys.
const ui_options = ui.Options { uses_alt: false }

// Takes over the terminal, runs the view until it ends, and then puts the terminal back.
fn run_on_screen(edit app: App) -> ui.Ending {
  (ending, received) = terminal.full_screen(time_to_stop, screen => with ScreenIo = screen.io() {
    ui.run(edit app, ui_options, (edit draft, edit provider) => with ui.View = edit provider {
      view.show(edit draft)
    })
  })

  // If a signal stopped the program, it exits by that signal once main has returned.
  if received is some(signal) { Signals.exit_with_signal(signal) }
  ending
}

fn main() -> u8 {
  options = cli.read<Options>("pennies") catch e { return cli.report(e) }
  var app = App.new(options.seed else u32(Random.below(fresh_seeds)))
  ending = run_on_screen(edit app) catch e {
    return io.report(1, "pennies: can't use the terminal: {e}")
  }

  match ending {
    :quit => 0
    :interrupted => 130  // as a shell reports Ctrl-C
  }
}
