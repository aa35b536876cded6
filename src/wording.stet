// The words of the notices, and of a saving.
//
// A notice has the two status rows, and a narrow screen cuts off its end. So what matters comes
// first.
import extra/tui { Run }
import ./clerk { Hint }
import ./lesson { Lesson }
import ./notice { Notice }
import ./opinion { Opinion }
import ./styles
import ./telegram { Obstacle, Stretch, Telegram }
import ./tiles { Code, code_word }

// `loss` is the verb for a saving that's less than nothing.
fn describe_saving(pennies: Int, loss: Str = "wastes") -> Text {
  match pennies.sign() {
    1 => "saves {pennies}d"
    0 => "saves nothing"
    else => "{loss} {-pennies}d"
  }
}

pub fn saving_in_color(pennies: Int) -> Run {
  Run { text: describe_saving(pennies), style: styles.saving(pennies) }
}

// `telegram` is the one on the desk that has the notice.
pub fn describe(notice: Notice, telegram: Telegram) -> Text {
  match notice {
    :struck(number) => "{code_word(number)} is struck out of the codebook."
    :stretched(code, saving) => describe_stretch(code, saving)
    :wiped => "A clean form. Press u if you want your codes back."
    :run_too_short => "A code stands for two tiles or more. Stretch the run with the arrows."
    :run_is_only_a_definition =>
      "A code can't contain itself, and there's nowhere else to use this one."
    :nothing_ticked => "Tick at least one place, or press Esc."
    :no_code_to_open => "Only a code tile can be opened."
    :no_code_to_strike => "Go to a code tile or to its entry in the codebook, to strike it out."
    :no_code_to_stretch => "Only a code tile can be stretched."
    :no_neighbor(number, side) => "There's no tile to the {side.name} of this {code_word(number)}."
    :stretch_refused(stretch, obstacle) => describe_obstacle(stretch, obstacle)
    :nothing_to_undo => "There's nothing to undo."
    :nothing_to_redo => "There's nothing to redo."
    :hint(hint) => describe_hint(hint)
    :no_hint(has_reached_her_price) => describe_shrug(has_reached_her_price)
    :opinion(opinion) => describe_opinion(opinion, telegram)
    :lesson(lesson) => describe_lesson(lesson, telegram)
    :nothing_to_teach => "“I have nothing to teach you,” says the postmistress."
    :help_costs_a_star(aid) =>
      "The postmistress's help costs a star. Press {aid.key} again to go ahead.\n"
        + "This round would then earn two stars at most, unless you beat her price."
    :send_before_her_codebook =>
      "The postmistress will show you her codebook once you've sent your own, with s."
  }
}

fn describe_stretch(stretched: Code, saving: Int) -> Text {
  (name, words) = (code_word(stretched.number), stretched.words.value.join(" "))
  "The stretch {describe_saving(saving)}. {name} now means “{words}”."
}

fn describe_obstacle(stretch: Stretch, obstacle: Obstacle) -> Text {
  name = code_word(stretch.code.number)
  match obstacle {
    :own_tile => "{name} can't be stretched over {name}, since no code may contain itself."
    :stray_tile(line) => {
      whereabouts: Text = match line {
        :message => "the message"
        :entry(outer) => "{code_word(outer)}'s definition"
      }

      neighbor = stretch.neighbor.label()
      "Not every {name} has “{neighbor}” to its {stretch.side.name}. One in {whereabouts} doesn't."
    }
    :second_name(outer) => {
      other = code_word(outer)
      "That would leave {other} as just another name for {name}. Strike {other} out first."
    }
  }
}

fn describe_hint(hint: Hint) -> Text {
  match hint.tip {
    :encode(move) => {
      places = move.places.size.with_noun("place", "places")
      "The clerk taps the form. “Code this in {places}, and you'll save {hint.saving}d.”"
    }
    :strike(number) =>
      "The clerk tuts. “Strike out {code_word(number)} with x, and you'll save {hint.saving}d.”"
  }
}

fn describe_shrug(has_reached_her_price: Bool) -> Text {
  pointer = if has_reached_her_price {
    "Press s to send it"
  } else {
    "< and > are worth a try. Then try the postmistress, with a or t"
  }

  "“Making, reusing or striking out a code won't save a penny. {pointer},” says the clerk, and shrugs."
}

fn describe_opinion(opinion: Opinion, telegram: Telegram) -> Text {
  lacking: Text = if opinion.lacking == 0 { "none" } else { "{opinion.lacking}" }
  speech = "“You lack {lacking} of my phrases,” says the postmistress."
  if telegram.entries.is_empty() { return speech }

  struck = telegram.entries.size - opinion.kept.size
  "{speech}\nShe marks your codes: {opinion.kept.size} to keep, and {struck} to strike."
}

fn describe_lesson(lesson: Lesson, telegram: Telegram) -> Text {
  instruction = match lesson.step.change {
    :encode(move) => {
      verb = if telegram.code_for(move.run) is none { "make" } else { "reuse" }
      "Press Enter to {verb} {code_word(telegram.number_for(move.run))}"
    }
    :strike(number) => "Press x to strike out {code_word(number)}"
    :spell_out(number, _) => "Press o to open this {code_word(number)}"
  }

  effect = describe_saving(lesson.step.saving, loss: "costs")
  steps = lesson.steps_left.with_noun("step is", "steps are")
  "“{instruction}. It {effect}. {steps} left, counting this one,” says the postmistress."
}
