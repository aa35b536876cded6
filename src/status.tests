import ./clerk
import ./desk { Action }
import ./helpers { Steps, played }

fn said_at(desk: Desk) -> Text { of(desk).map(run => run.text).join("") }

// The code that a reader takes a key to act on, if the key is named. That's the one in the key's
// own clause, or else the last that was named before it, for which "it" stands.
fn code_named_for(key: Str, desk: Desk) -> Text? {
  numbers = desk.telegram.entries.keys() + [desk.telegram.free_number()]
  code_words = numbers.map(number => tiles.code_word(number))
  var named: Text? = none
  for clause in said_at(desk).split_in(ascii_set(",.")) {
    words = clause.words().list()
    if words.last_where(word => code_words.has(word)) is some(name) { named = name }
    if not words.has(key) { continue }
    if clause.contains("this tile") { return desk.tile().label() }
    return named else panic("{key} has no code to act on: {said_at(desk)}")
  }

  none
}

// The codes that an action made, used, opened, struck out or stretched.
fn codes_acted_on(action: Action, before: Telegram, after: Telegram) -> List<Text> {
  numbers = Set.of(before.entries.keys() + after.entries.keys()).keys().filter(number => {
    match action {
      :confirm => after.use_count(number) > before.use_count(number)
      :spell_out => after.use_count(number) < before.use_count(number)
      :strike => not after.entries.has(number)
      else => after.entries[number].code != before.entries[number].code
    }
  })

  numbers.map(number => tiles.code_word(number))
}

const keys: [(Str, Action)] = [
  ("Enter", :confirm),
  ("o", :spell_out),
  ("x", :strike),
  ("<", :stretch(:left)),
  (">", :stretch(:right)),
]

fn expect_keys_to_act_as_named(desk: Desk) {
  for (key, action) in keys {
    name = code_named_for(key, desk) else continue
    var after = copy desk
    after.apply(action)
    is_refused = action is :stretch(_) and after.telegram == desk.telegram
    if not is_refused {
      expect codes_acted_on(action, desk.telegram, after.telegram) == [name]
    }
  }
}

test "on any tile, a key acts on the code that the status rows name for it" (steps: Steps) {
  set_time_limit(120s)
  var desk = Desk(played(steps))
  for place in desk.telegram.places() {
    desk.move_cursor(:move_to(place))
    expect_keys_to_act_as_named(desk)
    if desk.tile() is :code(_) {
      expect ["o", "x", "<", ">"].all(key => code_named_for(key, desk) is not none)
    }
  }
}

test "a key acts on the code that the clerk's hint or the postmistress's step names for it" (
  my_steps: Steps,
  her_steps: Steps,
) {
  set_time_limit(120s)
  hers = clerk.shorten(played(her_steps))
  var hinted = Desk(played(my_steps)), taught = Desk(played(my_steps))
  if clerk.hint(hinted.telegram) is not none { hinted.ask_for_hint(hers) }
  taught.teach(hers)
  expect_keys_to_act_as_named(hinted)
  expect_keys_to_act_as_named(taught)
}
