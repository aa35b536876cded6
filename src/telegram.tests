import ./helpers { in_entry, in_message, plain, run_of, written }

test "a plain message costs a penny a word, and reads back as it was written" (words: List<Text>) {
  telegram = Telegram.new(words)
  expect telegram.bill() == words.size and telegram.read_back() == words
  expect telegram.lines() == [:message]
}

test "a code costs its definition and its name, and saves at each place" {
  var telegram = plain("a b c x a b c y a b c")
  move = Move { run: run_of("a b c"), places: [in_message(0), in_message(4), in_message(8)] }
  expect telegram.saving(move) == 2
  telegram.encode(move)
  expect written(telegram) == "ACORN x ACORN y ACORN; ACORN = a b c" and telegram.bill() == 9
  expect telegram.read_back().join(" ") == "a b c x a b c y a b c"
}

test "only the chosen occurrences are replaced, and the code can be used again for nothing" {
  var telegram = plain("a b x a b")
  telegram.encode(Move { run: run_of("a b"), places: [in_message(3)] })
  expect written(telegram) == "a b x ACORN; ACORN = a b" and telegram.bill() == 7
  telegram.encode(Move { run: run_of("a b"), places: [in_message(0)] })
  expect written(telegram) == "ACORN x ACORN; ACORN = a b" and telegram.bill() == 6
}

test "a code can contain an earlier one" {
  var telegram = plain("a b c a b c")
  telegram.encode(Move { run: run_of("a b"), places: [in_message(0), in_message(3)] })
  telegram.encode(Move { run: telegram.message[..2], places: [in_message(0), in_message(2)] })
  expect written(telegram) == "BADGER BADGER; ACORN = a b; BADGER = ACORN c"
  expect telegram.read_back().join(" ") == "a b c a b c"
}

test "a code that's put in an older definition is listed above it" {
  var telegram = plain("a b c a b")
  telegram.encode(Move { run: run_of("a b c"), places: [in_message(0)] })
  expect telegram.occurrences(run_of("a b")) == [in_message(1), in_entry(0, 0)]
  telegram.encode(Move { run: run_of("a b"), places: [in_message(1), in_entry(0, 0)] })
  expect written(telegram) == "ACORN BADGER; BADGER = a b; ACORN = BADGER c"
}

test "a code can't replace its own definition" {
  var telegram = plain("a b x")
  telegram.encode(Move { run: run_of("a b"), places: [in_message(0)] })
  expect telegram.occurrences(run_of("a b")).is_empty()
  expect telegram.encode(Move {
    run: run_of("a b"),
    places: [in_entry(0, 0)],
  }) fails :not_an_occurrence
}

test "occurrences may overlap, but a move's places may not" {
  telegram = plain("a a a b")
  run = run_of("a a")
  expect telegram.occurrences(run) == [in_message(0), in_message(1)]
  expect telegram.refusal(Move { run, places: [in_message(0), in_message(1)] }) == :overlapping
  expect telegram.refusal(Move { run, places: [in_message(1), in_message(1)] }) == :overlapping
}

test "a move needs two tiles, and somewhere that they occur" {
  telegram = plain("a a a b")
  run = run_of("a a")
  expect telegram.refusal(Move { run: run_of("a"), places: [in_message(0)] }) == :too_short
  expect telegram.refusal(Move { run, places: [] }) == :no_places
  place = each(in_message(2), in_message(3), in_message(99), in_entry(0, 0))
  expect telegram.refusal(Move { run, places: [place] }) == :not_an_occurrence
}
