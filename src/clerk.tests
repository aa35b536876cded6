import ./helpers { Steps, in_entry, in_message, plain, run_of, take_step, written }

test "a stutter is only counted where it doesn't overlap" {
  // "a a" begins at five places here, and "a a a" at four, but neither pays.
  expect hint(plain("a a a a a a")) is none

  move = Move { run: run_of("a a a"), places: [in_message(0), in_message(3), in_message(6)] }
  expect hint(plain("a a a a a a a a a")) == Hint { tip: :encode(move), saving: 2 }
}

test "there's no hint for an empty message, or one whose repeats only break even" {
  expect hint(plain(each("", "a", "a b c d", "a b c x a b c"))) is none
}

test "the clerk points out a place where an existing code would do" {
  var telegram = plain("a b c x a b c y a b c")
  telegram.encode(Move { run: run_of("a b c"), places: [in_message(0), in_message(4)] })
  move = Move { run: run_of("a b c"), places: [in_message(4)] }
  expect hint(telegram) == Hint { tip: :encode(move), saving: 2 }
}

test "the clerk points out a code that doesn't pay" {
  var telegram = plain("a b c")
  telegram.encode(Move { run: run_of("a b"), places: [in_message(0)] })
  expect hint(telegram) == Hint { tip: :strike(0), saving: 2 }
}

test "the clerk weighs using a code that's lying unused against striking it out" {
  (text, tip, saving) = each(
    ("a b c x", Tip.strike(0), 4),
    (
      "a b c x a b c",
      Tip.encode(Move { run: run_of("a b c"), places: [in_message(0), in_message(4)] }),
      4,
    ),
  )
  var telegram = plain(text)
  telegram.encode(Move { run: run_of("a b c"), places: [in_message(0)] })
  telegram.spell_out(0, in_message(0))
  expect hint(telegram) == Hint { tip, saving }
}

test "the clerk finds a place for a code inside another's definition" {
  var telegram = plain("a b c d e a b c d e a b c x a b c y a b c")
  telegram.encode(Move { run: run_of("a b c d e"), places: [in_message(0), in_message(5)] })
  telegram.encode(Move {
    run: run_of("a b c"),
    places: [in_message(2), in_message(6), in_message(10)],
  })

  move = Move { run: run_of("a b c"), places: [in_entry(0, 0)] }
  expect hint(telegram) == Hint { tip: :encode(move), saving: 2 }
}

test "the clerk's codes contain each other" {
  // The long run and the short one each save fourpence at first, and a tie goes to the shorter.
  shortened = shorten(plain("a b c d e f g a b c d e f g x a b c y a b c"))
  expect written(shortened)
    == "BADGER BADGER x ACORN y ACORN; ACORN = a b c; BADGER = ACORN d e f g"
  expect shortened.bill() == 16
}

// The most occurrences that don't overlap, found by trying with and without each one.
fn most_apart(places: [Place], size: Size) -> Int {
  [first, ..] = places else return 0
  clear = places[1..].filter(
    other => other.line != first.line or (other.start - first.start).abs() >= size
  )
  if clear.size == places.size - 1 { return 1 + most_apart(clear, size) }
  max(1 + most_apart(clear, size), most_apart(places[1..], size))
}

// Tries every run and every strike.
fn largest_saving(telegram: Telegram) -> Int {
  var largest = 0
  for line in telegram.lines() {
    row = telegram.tiles(line)
    for start in 0..row.size {
      for end in start + 2..=row.size {
        run = row[start..end]
        fee = if telegram.entries.any((_, entry) => entry.tiles == run) { 0 } else { run.size + 1 }
        largest =
          max(largest, most_apart(telegram.occurrences(run), run.size) * (run.size - 1) - fee)
      }
    }

    if line is :entry(number) {
      var struck = copy telegram
      struck.strike(number)
      largest = max(largest, telegram.bill() - struck.bill())
    }
  }

  largest
}

type Phrase = Int where 0 <= it < 5
type Phrases = List<Phrase> where it.size <= 10

fn message_of(phrases: [Phrase]) -> Text {
  texts = ["a", "a b", "b c a", "a a b c", "c a b"]
  phrases.map(phrase => texts[phrase]).join(" ")
}

// Takes his hints until he has none, and compares each with trying everything.
fn expect_best_hints(take telegram: Telegram) {
  while hint(telegram) is some(given) {
    expect given.saving == largest_saving(telegram)
    before = telegram.bill()
    follow(edit telegram, given.advice())
    expect telegram.bill() == before - given.saving
  }

  expect largest_saving(telegram) == 0
}

test "each hint is the largest saving that there is, and comes off the bill" (phrases: Phrases) {
  expect_best_hints(plain(message_of(phrases)))
}

test "a hint is the largest saving even after a player's wasteful, unused and half-applied codes" (
  phrases: Phrases,
  steps: Steps,
) {
  // The ending gives the steps something to work on, however few the phrases are.
  var telegram = plain(message_of(phrases) + " a b a b a b c a b c")
  for step in steps {
    take_step(edit telegram, step)
    expect_best_hints(telegram)
  }
}
