import ./helpers {
  Step, Steps, code_everywhere, code_places, counted_bill, in_entry, in_message, plain, played,
  run_of, stretch_at, take_step, written,
}

test "a plain message costs a penny a word, and reads back as it was written" (words: List<Text>) {
  telegram = Telegram.new(words)
  expect telegram.bill() == words.size and telegram.read_back() == words
  expect telegram.lines() == [:message]
}

test "a code costs its definition and its name, and saves at each place" {
  var telegram = plain("a b c x a b c y a b c")
  move = Move { run: run_of("a b c"), places: [in_message(0), in_message(4), in_message(8)] }
  expect telegram.saving(move) == 2
  telegram.encode(move)
  expect written(telegram) == "ACORN x ACORN y ACORN; ACORN = a b c" and telegram.bill() == 9
  expect telegram.read_back().join(" ") == "a b c x a b c y a b c"
}

test "only the chosen occurrences are replaced, and the code can be used again for nothing" {
  var telegram = plain("a b x a b")
  telegram.encode(Move { run: run_of("a b"), places: [in_message(3)] })
  expect written(telegram) == "a b x ACORN; ACORN = a b" and telegram.bill() == 7
  telegram.encode(Move { run: run_of("a b"), places: [in_message(0)] })
  expect written(telegram) == "ACORN x ACORN; ACORN = a b" and telegram.bill() == 6
}

test "a code can contain an earlier one" {
  var telegram = plain("a b c a b c")
  telegram.encode(Move { run: run_of("a b"), places: [in_message(0), in_message(3)] })
  telegram.encode(Move { run: telegram.message[..2], places: [in_message(0), in_message(2)] })
  expect written(telegram) == "BADGER BADGER; ACORN = a b; BADGER = ACORN c"
  expect telegram.read_back().join(" ") == "a b c a b c"
}

test "a code that's put in an older definition is listed above it" {
  var telegram = plain("a b c a b")
  telegram.encode(Move { run: run_of("a b c"), places: [in_message(0)] })
  expect telegram.occurrences(run_of("a b")) == [in_message(1), in_entry(0, 0)]
  telegram.encode(Move { run: run_of("a b"), places: [in_message(1), in_entry(0, 0)] })
  expect written(telegram) == "ACORN BADGER; BADGER = a b; ACORN = BADGER c"
}

test "a code can't replace its own definition" {
  var telegram = plain("a b x")
  telegram.encode(Move { run: run_of("a b"), places: [in_message(0)] })
  expect telegram.occurrences(run_of("a b")).is_empty()
  expect telegram.encode(Move {
    run: run_of("a b"),
    places: [in_entry(0, 0)],
  }) fails :not_an_occurrence
}

test "occurrences may overlap, but a move's places may not" {
  telegram = plain("a a a b")
  run = run_of("a a")
  expect telegram.occurrences(run) == [in_message(0), in_message(1)]
  expect telegram.refusal(Move { run, places: [in_message(0), in_message(1)] }) == :overlapping
  expect telegram.refusal(Move { run, places: [in_message(1), in_message(1)] }) == :overlapping
}

test "a move needs two tiles, and somewhere that they occur" {
  telegram = plain("a a a b")
  run = run_of("a a")
  expect telegram.refusal(Move { run: run_of("a"), places: [in_message(0)] }) == :too_short
  expect telegram.refusal(Move { run, places: [] }) == :no_places
  place = each(in_message(2), in_message(3), in_message(99), in_entry(0, 0))
  expect telegram.refusal(Move { run, places: [place] }) == :not_an_occurrence
}

fn nested() -> Telegram {
  var telegram = plain("a b c a b c a b")
  telegram.encode(Move { run: run_of("a b"), places: telegram.occurrences(run_of("a b")) })
  telegram.encode(Move { run: telegram.message[..2], places: [in_message(0), in_message(2)] })
  telegram
}

test "spelling one tile out opens one level, and leaves the other tiles alone" {
  var telegram = nested()
  telegram.spell_out(1, in_message(1))
  expect written(telegram) == "BADGER ACORN c ACORN; ACORN = a b; BADGER = ACORN c"
}

test "striking a code out spells it out in definitions too, and frees its code word" {
  var telegram = nested()
  expect telegram.use_count(0) == 2 and telegram.worth(0) == -1 and telegram.bill() == 9
  telegram.strike(0)
  expect written(telegram) == "BADGER BADGER a b; BADGER = a b c" and telegram.bill() == 8
  expect telegram.free_number() == 0
}

// Decodes from the printed form alone. It reads the codebook from the top, so it fails if an entry
// uses a code that isn't above it.
fn decode(printed: Str) -> Text {
  parts = printed.split_text("; ").list()
  var known = Map.of_pairs([(Text("a"), Text("a")), (Text("b"), Text("b"))])
  for entry in parts[1..] {
    (name, some(definition)) = entry.cut_text(" = ") else panic("an entry has no definition")
    expect not known.has(name)
    known[name] = definition.words().map(label => known[label]).join(" ")
  }

  parts[0].words().map(label => known[label]).join(" ")
}

test "after any steps, what's printed decodes to the message and adds up to the bill" (
  steps: List<Step>,
) {
  text = "a b a b a a a b a b b a b a b a a a"
  var telegram = plain(text)
  for step in steps {
    take_step(edit telegram, step)
    printed = written(telegram)
    expect decode(printed) == text
    expect telegram.bill() == counted_bill(telegram)
  }
}

// The message, with each of these phrases coded in all of its places.
fn with_codes(text: Str, phrases: [Str]) -> Telegram {
  var telegram = plain(text)
  for phrase in phrases { code_everywhere(edit telegram, run_of(phrase)) }
  telegram
}

// Returns the telegram after a stretch and what that saved, or else the obstacle.
fn after_stretch(take telegram: Telegram, place: Place, side: Side) -> Text {
  stretch = stretch_at(telegram, place, side) else return "no tile"
  if telegram.obstacle(stretch) is some(obstacle) { return "{obstacle}" }

  saving = telegram.stretch(stretch)
  "{written(telegram)}, saving {saving}"
}

test "a stretch moves the neighbor of each of a code's tiles into its definition" {
  telegram = with_codes("x a b y x a b y x a b y", ["a b"])
  expect after_stretch(telegram, in_message(4), :right)
    == "x ACORN x ACORN x ACORN; ACORN = a b y, saving 2"
  expect after_stretch(telegram, in_message(4), :left)
    == "ACORN y ACORN y ACORN y; ACORN = x a b, saving 2"
}

test "a stretch over a code lists that one above it" {
  expect after_stretch(with_codes("a b c d e a b c d e", ["a b", "c d e"]), in_message(0), :right)
    == "ACORN ACORN; BADGER = c d e; ACORN = a b BADGER, saving 1"
}

test "a stretch reaches the code's tiles in definitions" {
  telegram = with_codes("x a b c y a b c", ["x a b c", "a b"])
  expect after_stretch(telegram, each(in_message(2), in_entry(0, 1)), :right)
    == "ACORN y BADGER; BADGER = a b c; ACORN = x BADGER, saving 1"
}

test "a stretch may give a code the same definition as another" {
  var telegram = plain("a b c a b c")
  telegram.encode(Move { run: run_of("a b c"), places: [in_message(0)] })
  telegram.encode(Move { run: run_of("a b"), places: [in_message(1)] })
  expect after_stretch(telegram, in_message(1), :right)
    == "ACORN BADGER; ACORN = a b c; BADGER = a b c, saving 0"
}

test "a code can't be stretched over one of its own tiles" {
  telegram = with_codes("a b a b", ["a b"])
  expect after_stretch(telegram, in_message(0), :right) == "own_tile"
  expect after_stretch(telegram, in_message(1), :left) == "own_tile"
}

test "a code can't be stretched over a code that contains it" {
  telegram = with_codes("a b a b c", ["a b c", "a b"])
  expect written(telegram) == "BADGER ACORN; BADGER = a b; ACORN = BADGER c"
  expect after_stretch(telegram, in_message(0), :right) == "stray_tile(entry(0))"
}

test "every tile of the code needs the same neighbor, in its own line" {
  telegram = with_codes(each("a b c a b d", "a b c a b"), ["a b"])
  expect after_stretch(telegram, in_message(0), :right) == "stray_tile(message)"

  // Here a "c" does follow both, but one only in the message, beyond the end of the definition.
  expect after_stretch(with_codes("a b c x a b c", ["x a b", "a b"]), in_message(0), :right)
    == "stray_tile(entry(0))"
}

test "a stretch can't leave another code as a second name for this one" {
  telegram = with_codes("a b c a b c", ["a b c", "a b"])
  expect after_stretch(telegram, in_entry(0, 0), :right) == "second_name(0)"
}

// A plain model of a stretch, on the labels of each line. It's none if the neighbor can't go
// from beside every tile of the code, or if that would leave a definition with only one tile.
fn model_stretch(printed: Str, name: Str, side: Side, neighbor: Str) -> List<Text>? {
  if name == neighbor { return none }

  var lines = List<Text>()
  for line in printed.split_text("; ") {
    (head, tail) = line.cut_text(" = ")
    var labels = (tail else head).words().map(label => "{label}")
    if side is :left { labels.reverse() }
    var at = 0
    while at < labels.size {
      if labels[at] == name {
        if labels.get(at + 1) != neighbor { return none }
        _ = labels.remove(at + 1)
      }

      at += 1
    }

    if tail is not none and head == name { labels.push(neighbor) }
    if tail is not none and labels.size < 2 { return none }
    if side is :left { labels.reverse() }
    lines.push(if tail is none { labels.join(" ") } else { "{head} = {labels.join(" ")}" })
  }

  lines.sorted()
}

test "every stretch of any codebook is made or refused as in a model, and saves what it says" (
  steps: Steps,
) {
  set_time_limit(120s)
  before = played(steps)
  for place in code_places(before) {
    for side in Side.all {
      stretch = stretch_at(before, place, side) else continue
      name = tiles.code_word(stretch.code.number)
      expected = model_stretch(written(before), name, side, stretch.neighbor.label())
      expect (before.obstacle(stretch) is none) == (expected is not none)
      lines = expected else continue

      var after = copy before
      saving = after.stretch(stretch)
      expect written(after).split_text("; ").map(line => "{line}").sorted() == lines
      expect after.bill() == before.bill() - saving and saving >= 0
      expect decode(written(after)) == before.original.join(" ")
    }
  }
}
