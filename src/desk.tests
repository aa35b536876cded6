import ./helpers { Steps, code_places, notice_on, played }

// The action behind the key that the postmistress has named.
fn named_action(notice: Str) -> Action {
  match notice.words().get(1) else "" {
    "Enter" => :confirm
    "x" => :strike
    "o" => :spell_out
    else => panic("she named no key: {notice}")
  }
}

// Real puzzles seldom need a tile opened, so these codebooks are for a message that overlaps
// itself.
test "the key that the postmistress names takes just the step that she counted on" (
  my_steps: Steps,
  her_steps: Steps,
) {
  set_time_limit(120s)
  hers = clerk.shorten(played(her_steps))
  var desk = Desk(played(my_steps))
  while lesson.next(desk.telegram, hers) is some(given) {
    var expected = copy desk.telegram
    desk.teach(hers)
    expect desk.telegram == expected
    advice.follow(edit expected, given.step)
    desk.apply(named_action(notice_on(desk)))
    expect desk.telegram == expected
  }
}

// How many words of its line come before the cursor's tile, and how many after it.
fn Desk.words_around(self) -> (Int, Int) {
  sizes = @telegram.tiles(@cursor.line).map(tile => {
    if tile is :code(code) { code.words.value.size } else { 1 }
  })

  (sizes[..@cursor.start].sum(), sizes[@cursor.start + 1..].sum())
}

test "any stretch keeps the cursor on its tile, says what it saved, and is undone in one step" (
  steps: Steps,
) {
  set_time_limit(120s)
  telegram = played(steps)
  for place in code_places(telegram) {
    for side in Side.all {
      var desk = Desk { telegram, cursor: place }
      before = copy desk
      desk.apply(:stretch(side))
      if desk.telegram == telegram {
        expect not notice_on(desk).is_empty() and not notice_on(desk).contains("saves")
        expect Desk { ..desk, notice: none } == before
        continue
      }

      saved = telegram.bill() - desk.telegram.bill()
      expect notice_on(desk)
        .contains(if saved == 0 { Text("saves nothing.") } else { "saves {saved}d." })
      expect desk.cursor.line == place.line and desk.tile().label() == before.tile().label()
      (now, then) = (desk.words_around(), before.words_around())
      expect if side is :left { now.1 == then.1 } else { now.0 == then.0 }

      after = copy desk
      desk.apply(:undo)
      expect desk.telegram == telegram and desk.cursor == place and desk.past.is_empty()
      desk.apply(:redo)
      expect desk == after
    }
  }
}

// The changes that one key makes, by the words that the clerk would use. clerk.tests tries every
// way of making and reusing a code.
const changes: [(Str, Action)] = [
  ("striking", :strike),
  ("stretching", :stretch(:left)),
  ("stretching", :stretch(:right)),
  ("opening", :spell_out),
  ("wiping", :wipe),
]

// What he says won't save a penny. If he names none of the changes, he has ruled them all out.
fn ruled_out(notice: Str) -> List<Action> {
  denial = notice.cut_text("save a penny").0.lower_ascii()
  named = changes.filter(((word, _)) => denial.contains(word))
  (if named.is_empty() { changes } else { named }).map(((_, action)) => action)
}

// The clerk has no hint for this telegram, so asking for one only gets his words.
fn said_of(mine: Telegram, hers: Telegram) -> Text {
  var desk = Desk(mine)
  desk.ask_for_hint(hers)
  expect Desk { ..desk, notice: none } == Desk(mine)
  notice_on(desk)
}

test "nothing that the clerk rules out saves a penny" (steps: Steps) {
  set_time_limit(120s)
  mine = clerk.shorten(played(steps))
  for action in ruled_out(said_of(mine, mine)) {
    for cursor in mine.places() {
      var desk = Desk { telegram: mine, cursor }
      desk.apply(action)
      expect desk.telegram.bill() >= mine.bill()
    }
  }
}

test "with no hint, the clerk points to < and > and the postmistress, or at her price to sending" (
  my_steps: Steps,
  her_steps: Steps,
) {
  set_time_limit(120s)
  (mine, hers) = (clerk.shorten(played(my_steps)), clerk.shorten(played(her_steps)))
  said = said_of(mine, hers)
  pointers = said.words().filter(word => word is "<" | ">" | "postmistress," | "send")
  expect pointers.join(" ") == if mine.bill() > hers.bill() { "< > postmistress," } else { "send" }
}
