// Setting up the clerk's hints and the postmistress's steps, and asking her opinion. `hers` is the
// postmistress's telegram for the same message.
part of desk

// Whether Enter would make just the advised move, x would strike out just its code, or o would open
// just its tile, for the saving that it states. The claims on `confirm`, `strike` and `spell_out`
// say what those keys then do.
spec fn is_set_up_for(desk: Desk, advice: Advice) -> Bool {
  match advice.change {
    :encode(move) => desk.mode is :choosing(choice)
      and choice.run == move.run
      and (every place: Place { choice.move().places.has(place) == move.places.has(place) })
      and not choice.move().places.is_empty()
      and move_saving(desk.telegram, choice.move()) == advice.saving
    :strike(number) => desk.mode is :browsing
      and desk.code_in_focus() == number
      and desk.telegram.entries.has(number)
      and -code_worth(desk.telegram, number) == advice.saving
    :spell_out(_, place) =>
      desk.mode is :browsing and desk.cursor == place and is_true_quote(desk.telegram, advice)
  }
}

// Sets advice up, so that one more key takes it.
fn Desk.set_up(edit self, advice: Advice) {
  proved require is_true_quote(@telegram, advice)
  claim identical(@telegram, old @telegram) and is_set_up_for(self, advice)

  match advice.change {
    :encode(move) => {
      @cursor = move.places[0]
      @mode = :choosing(Choice.of_move(move, @telegram.occurrences(move.run)))
    }
    :strike(number) => {
      @mode = :browsing
      @cursor = Place { line: :entry(number), start: 0 }
    }
    :spell_out(_, place) => {
      @mode = :browsing
      @cursor = place
    }
  }
}

pub fn Desk.ask_for_hint(edit self, hers: Telegram) {
  claim identical(@telegram, old @telegram)
  claim if clerk.hint(old @telegram) is some(given) { is_set_up_for(self, given.advice()) }

  hint = clerk.hint(@telegram) else {
    @notice = :no_hint(has_reached(@telegram, hers))
    return
  }

  @set_up(hint.advice())
  @notice = :hint(hint)
}

pub fn Desk.ask_for_opinion(edit self, hers: Telegram) {
  claim identical(@telegram, old @telegram)

  if has_reached(@telegram, hers) {
    @notice = :nothing_to_teach
    return
  }

  given = Opinion(@telegram, hers)
  @notice = :opinion(given)
  @opinion = given
}

// Sets the postmistress's next step up. The app has to charge for it first.
pub fn Desk.teach(edit self, hers: Telegram) {
  claim identical(@telegram, old @telegram)
  claim if lesson.next(old @telegram, hers) is some(given) {
    is_set_up_for(self, given.step)
  } else {
    @mode == old @mode and @cursor == old @cursor
  }

  given = lesson.next(@telegram, hers) else {
    @notice = :nothing_to_teach
    return
  }

  @set_up(given.step)
  @notice = :lesson(given)
}
