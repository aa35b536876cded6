import ./helpers { in_message, plain, run_of }

fn stutter() -> Choice {
  Choice(run_of("a a"), plain("a a a a a").occurrences(run_of("a a")))
}

test "other occurrences are ticked where they fit around the one that was ticked first" {
  var choice = stutter()
  choice.toggle(in_message(1))
  choice.tick_rest()
  expect choice.move().places == [in_message(1), in_message(3)]
  expect choice.is_blocked(in_message(2)) and not choice.is_blocked(in_message(3))
}

test "ticking an occurrence unticks those on both sides that it overlaps" {
  var choice = stutter()
  choice.tick_rest()
  expect choice.move().places == [in_message(0), in_message(2)]
  choice.toggle(in_message(1))
  expect choice.move().places == [in_message(1)]
  choice.toggle(in_message(1))
  expect choice.move().places.is_empty()
}
