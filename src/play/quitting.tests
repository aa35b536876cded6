// When q asks first.
import extra/term_ui as ui
import ../desk { Action, Desk }
import ./errands { Errands, run_errand }
import ./game { Game, by_hand, escape }

// Presses q, and returns whether the game asked first. If it did, the player stays.
fn Game.asks_at_q(edit self) -> Bool {
  is_asked = @screen_after("q").contains("Leave the office?")
  expect @session.has_quit() == not is_asked
  if is_asked { @press("n") }
  is_asked
}

// Whether any code turns up on the way back through this many changes, or forward again.
fn can_bring_codes_back(take desk: Desk, changes: Size) -> Bool {
  for action in List.filled(changes, Action.undo) + List.filled(changes, Action.redo) {
    if not desk.telegram.entries.is_empty() { return true }
    desk.apply(action)
  }

  not desk.telegram.entries.is_empty()
}

test "quitting asks first if there's unfinished work" {
  var game = Game()
  expect game.screen_after("h\rq").contains("Leave the office?")
  expect game.screen_after("n").contains("No. 1") and not game.session.has_quit()
  game.press("qy")
  expect game.session.has_quit()
}

test "while q asks, other keys do nothing, Esc stays and a second q quits" {
  var game = Game()
  game.code("the prize marrow")
  desk = game.screen_after("")
  asking = game.screen_after("q")
  expect asking.contains("Leave the office?")
  for key in ["x", "w", "s"] { expect game.screen_after(key) == asking }
  expect game.screen_after(escape) == desk and desk.contains("Your bill 56d")
  game.press("q")
  expect not game.session.has_quit()
  game.press("q")
  expect game.session.has_quit()
}

test "q asks after a wipe, in that round or another" {
  var game = Game()
  game.code("the prize marrow")
  coded = game.telegram()
  game.press("w")
  expect game.asks_at_q()
  expect game.bill_after("u") == 56 and game.telegram() == coded
  expect game.screen_after("wn").contains("No. 2") and game.asks_at_q()
}

test "q asks if redo would bring a code back" {
  var game = Game()
  game.code("the prize marrow")
  expect game.bill_after("u") == 58 and game.asks_at_q()
}

test "q quits at once if there never was a code, or the round is won" {
  var game = Game()
  game.press(each(Text("w"), by_hand + "s" + escape + "w"))
  expect not game.asks_at_q()
}

test "q asks just when a round that isn't won has codes, or could have them back" (
  starts_with_a_win: Bool,
  errands: Errands,
) {
  set_time_limit(300s)
  var game = Game(), won = Set<Size>(), at_stake = Set<Size>()
  if starts_with_a_win {
    game.press(by_hand + "s" + escape)
    won.add(0)
  }

  for (errand, pick) in errands {
    run_errand(edit game, errand, pick)
    current = game.app.current
    if errand is :send and game.telegram().bill() < game.puzzle().clerks.bill() { won.add(current) }

    at_stake.retain(other => other != current)
    if can_bring_codes_back(game.desk(), errands.size) { at_stake.add(current) }
    var leaving = Game { app: game.app, session: ui.Session.new((80, 24)) }
    expect leaving.asks_at_q() == not won.has_all(at_stake)
  }
}
