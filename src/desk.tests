import ./helpers { Steps, played }

// The action behind the key that the postmistress has named.
fn named_action(notice: Str) -> Action {
  match notice.words().get(1) else "" {
    "Enter" => :confirm
    "x" => :strike
    "o" => :spell_out
    else => panic("she named no key: {notice}")
  }
}

// Real puzzles seldom need a tile opened, so these codebooks are for a message that overlaps
// itself.
test "the key that she names takes just the step that she counted on" (
  my_steps: Steps,
  her_steps: Steps,
) {
  set_time_limit(120s)
  hers = clerk.shorten(played(her_steps))
  var desk = Desk(played(my_steps))
  while lesson.next(desk.telegram, hers) is some(given) {
    var expected = copy desk.telegram
    desk.teach(hers)
    expect desk.telegram == expected
    advice.follow(edit expected, given.hint)
    desk.apply(named_action(desk.notice), hers)
    expect desk.telegram == expected
  }
}
