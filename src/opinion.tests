import ./helpers { Steps, code_everywhere, in_message, plain, played, run_of }
import ./telegram { Move }

test "a code is kept if it stands for one of the postmistress's phrases, however it's nested" {
  var hers = plain("a b c x a b c y z y z"), mine = copy hers
  code_everywhere(edit hers, run_of("a b c"))
  code_everywhere(edit hers, run_of("y z"))
  expect Opinion(plain("a b c x a b c y z y z"), hers) == Opinion { kept: [], lacking: 2 }

  code_everywhere(edit mine, run_of("a b"))
  code_everywhere(edit mine, copy mine.message[..2])
  expect Opinion(mine, hers) == Opinion { kept: [1], lacking: 1 }
}

test "of two codes for the same words, the higher is kept even if it was made later" {
  var mine = plain("a b c a b c x y")
  code_everywhere(edit mine, run_of("x y"))
  code_everywhere(edit mine, run_of("a b"))
  mine.spell_out(1, in_message(0))
  mine.encode(Move { run: run_of("a b c"), places: [in_message(0)] })
  mine.strike(0)
  mine.encode(Move { run: mine.message[1..3], places: [in_message(1)] })

  var hers = plain("a b c a b c x y")
  code_everywhere(edit hers, run_of("a b c"))
  expect Opinion(mine, hers) == Opinion { kept: [0], lacking: 0 }
}

// The phrase of each code, from the top of the codebook down.
fn listed_phrases(telegram: Telegram) -> List<(Size, Text)> {
  telegram.lines().filter_map(line => {
    :entry(number) = line else return none
    (number, telegram.entries[number].code.words.value.join(" "))
  })
}

test "the postmistress's opinion is what reading down the two codebooks gives" (
  my_steps: Steps,
  her_steps: Steps,
) {
  (mine, hers) = (played(my_steps), played(her_steps))
  var unmatched = Set.of(listed_phrases(hers).map(((_, phrase)) => phrase)), kept = List<Size>()
  for (number, phrase) in listed_phrases(mine) {
    if unmatched.has(phrase) {
      unmatched.swap_remove(phrase)
      kept.push(number)
    }
  }

  given = Opinion(mine, hers)
  expect given.kept.sorted() == kept.sorted() and given.lacking == unmatched.size
}
