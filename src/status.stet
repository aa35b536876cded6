// The two rows below the board, which have the notice, or else explain whatever the cursor is on.
import extra/tui { Run }
import ./choice { Choice }
import ./desk { Desk }
import ./styles
import ./telegram { Telegram }
import ./tiles
import ./wording { saving_in_color }

pub fn of(desk: Desk) -> List<Run> {
  if desk.notice is some(notice) {
    return [Run { text: wording.describe(notice, desk.telegram), style: styles.notice }]
  }

  match desk.mode {
    :browsing => browsing(desk)
    :selecting(_) => selecting(desk)
    :choosing(choice) => choosing(desk.telegram, choice, choice.is_blocked(desk.cursor))
  }
}

fn browsing(desk: Desk) -> List<Run> {
  number = desk.code_in_focus() else {
    text = if desk.telegram.entries.is_empty() {
      "A penny a word! Find a phrase that repeats, and press Space on its first tile."
    } else {
      "Press Space to start another run, h for a hint, or s to send."
    }

    return [Run { text }]
  }

  name = tiles.code_word(number)
  keys: Text = match desk.tile() {
    :word(_) => "x strikes it out.\n"
    :code(own) if own.number == number => "x strikes it out, o opens this tile, < > stretch it.\n"
    // This may run into the second row, where a line break would push the meaning out of sight.
    :code(inner) =>
      "x strikes out {name}, o opens this tile, < > stretch {tiles.code_word(inner.number)}. "
  }

  // The meaning comes last, since a long one may not fit.
  advice: List<Run> = [
    Run { text: "{name} " },
    saving_in_color(desk.telegram.worth(number)),
    Run { text: ". " },
    Run { text: keys, style: styles.muted },
  ]
  advice + meaning(desk)
}

// The words behind the code tile at the cursor, or else behind the entry that the cursor is in.
pub fn meaning(desk: Desk) -> List<Run> {
  code = match (desk.tile(), desk.cursor.line) {
    (:code(own), _) => own
    (:word(_), :entry(number)) => desk.telegram.entries[number].code
    (:word(_), :message) => return []
  }

  [Run { text: "{tiles.code_word(code.number)} means “{code.words.value.join(" ")}”." }]
}

fn selecting(desk: Desk) -> List<Run> {
  choice = desk.proposal() else return [Run { text: "Stretch the run over a phrase that repeats." }]
  move = choice.move()
  [
    Run {
      text: "{move.run.size} tiles in {move.places.size.with_noun("place", "places")}. A code ",
    },
    saving_in_color(desk.telegram.saving(move)),
    Run { text: "." },
  ]
}

fn choosing(telegram: Telegram, choice: Choice, is_blocked: Bool) -> List<Run> {
  move = choice.move()
  name = tiles.code_word(telegram.number_for(move.run))
  cost: Text = if telegram.code_for(move.run) is none {
    "less {telegram.definition_cost(move.run)}d to define it"
  } else {
    "and it's already defined"
  }

  advice: Text = if is_blocked {
    "This place overlaps a ticked one, and no tile can be replaced twice."
  } else {
    "{move.places.size} of {choice.candidates.size} ticked."
  }

  [
    Run { text: "{name}: {move.places.size} × {move.run.size - 1}d saved, {cost}: " },
    saving_in_color(telegram.saving(move)),
    Run { text: ".\n{advice}" },
  ]
}
