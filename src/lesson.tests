import ./clerk
import ./helpers {
  Steps, code_everywhere, in_entry, in_message, plain, played, run_of, take_step, written,
}
import ./opinion { Opinion }
import ./puzzle { Puzzle }

// Takes her steps until she has none, checks all that she promises on the way, and returns the
// telegram after each.
fn take_lessons(start: Telegram, hers: Telegram) -> ignorable List<Text> {
  var mine = copy start, course = List<Text>()
  promised = next(mine, hers)?.steps_left else 0
  while next(mine, hers) is some(lesson) {
    expect mine.bill() > hers.bill() and lesson.steps_left == promised - course.size
    before = copy mine
    follow(edit mine, lesson.step)
    expect mine.bill() == before.bill() - lesson.step.saving
    kept = Opinion(mine, hers).kept
    expect Opinion(before, hers).kept.all(number => kept.has(number))
    course.push(written(mine))
  }

  expect mine.bill() <= hers.bill() and course.size == promised
  if start.entries.is_empty() { expect promised <= hers.entries.size }
  course
}

// Her codebook for `text` has "a b c", inside "a b c d e".
const text = "a b c d e 1 a b c d e 2 a b c d e 3 a b c 4 a b c"

fn nested() -> Telegram {
  var hers = plain(text)
  code_everywhere(edit hers, run_of("a b c"))
  code_everywhere(edit hers, copy hers.message[..3])
  hers
}

test "from the plain message the postmistress makes each of her codes once, shortest first" {
  expect take_lessons(plain(text), nested()) == [
    "ACORN d e 1 ACORN d e 2 ACORN d e 3 ACORN 4 ACORN; ACORN = a b c",
    "BADGER 1 BADGER 2 BADGER 3 ACORN 4 ACORN; ACORN = a b c; BADGER = ACORN d e",
  ]
}

test "a code that the postmistress keeps is nested her way, and not made again" {
  var mine = plain(text)
  mine.encode(Move { run: run_of("a b c d e"), places: [in_message(0)] })
  mine.encode(Move { run: run_of("d e"), places: [in_entry(0, 3)] })
  expect take_lessons(mine, nested()) == [
    "ACORN 1 a b c d e 2 a b c d e 3 a b c 4 a b c; ACORN = a b c d e",
    "ACORN 1 BADGER d e 2 BADGER d e 3 BADGER 4 BADGER; BADGER = a b c; ACORN = BADGER d e",
    "ACORN 1 ACORN 2 ACORN 3 BADGER 4 BADGER; BADGER = a b c; ACORN = BADGER d e",
  ]
}

test "the postmistress has a tile of a good code opened if it's in the wrong place" {
  var hers = plain("a b a b a b a b a b a b a b a b"), mine = copy hers
  run = run_of("a b a b")
  hers.encode(Move { run, places: [0, 4, 8, 12].map(start => in_message(start)) })
  mine.encode(Move { run, places: [in_message(0), in_message(6)] })
  expect take_lessons(mine, hers) == [
    "ACORN a b a b a b a b a b a b; ACORN = a b a b",
    "ACORN ACORN ACORN ACORN; ACORN = a b a b",
  ]
}

test "the postmistress has nothing to teach at her price or below it" {
  expect next(nested(), nested()) is none and next(nested(), plain(text)) is none
}

test "any codebook leads to any other's price, even one with unused or twin codes" (
  my_steps: Steps,
  her_steps: Steps,
) {
  set_time_limit(120s)
  (mine, hers) = (played(my_steps), played(her_steps))
  take_lessons(mine, hers)
  take_lessons(hers, mine)

  // A cheap target keeps her from stopping early.
  take_lessons(mine, clerk.shorten(hers))
  take_lessons(played([]), clerk.shorten(hers))
}

// What the player had before making random changes.
type Start = plain | clerks | hers

test "on real puzzles, the postmistress's steps lead to her price from whatever the player has done" (
  seed: u32,
  level: u8,
  tries: List<(Start, Steps)>,
) {
  set_time_limit(300s)
  puzzle = Puzzle(seed, level % 6)
  take_lessons(puzzle.plain, puzzle.hers)
  take_lessons(puzzle.clerks, puzzle.hers)
  for (start, steps) in tries {
    var mine = copy match start {
      :plain => puzzle.plain
      :clerks => puzzle.clerks
      :hers => puzzle.hers
    }

    for step in steps { take_step(edit mine, step) }
    take_lessons(mine, puzzle.hers)
  }
}
