// A message to shorten, with the codebooks that set its two prices.
import random
import ./aunt
import ./clerk
import ./postmistress
import ./telegram { Telegram, price }

// A price is never stored. It's always the bill of one of these telegrams.
pub type Puzzle {
  pub readonly plain: Telegram,
  pub readonly clerks: Telegram,
  pub readonly hers: Telegram,  // The postmistress's.
}
  claim @clerks.original == @plain.original and @hers.original == @plain.original
  claim price(@hers) < price(@clerks)

// `margin` is how many pennies her price has to be below the clerk's, at least.
data Level { sentences: Int, margin: Int } where margin >= 1

table level(round: Size) -> Level {
  0    => Level { sentences: 4, margin: 1 }
  1    => Level { sentences: 5, margin: 2 }
  2    => Level { sentences: 6, margin: 2 }
  3    => Level { sentences: 7, margin: 2 }
  4    => Level { sentences: 8, margin: 3 }
  else => Level { sentences: 10, margin: 3 }
}

// Has the aunt write messages until there's one on which the clerk can be beaten. That's about one
// in twenty at the worst level.
pub fn Puzzle.new(seed: u32, round: Size) -> Puzzle {
  wanted = level(round)
  var rng = random.stream(seed, round)
  loop {
    plain = Telegram(aunt.compose(edit rng, wanted.sentences))
    clerks = clerk.shorten(plain)
    hers = postmistress.shorten(plain)
    if clerks.bill() - hers.bill() >= wanted.margin { return Puzzle { plain, clerks, hers } }
  }
}

test "every level has a puzzle, whose codebooks both read back as its message" {
  round = each(0..7)
  puzzle = Puzzle(each(u32(0), u32.max_value()), round)
  expect puzzle.hers.bill() + level(round).margin <= puzzle.clerks.bill() < puzzle.plain.bill()
  expect puzzle.clerks.read_back() == puzzle.plain.original
  expect puzzle.hers.read_back() == puzzle.plain.original
}

test "the seed and the round decide the message" {
  expect Puzzle(7, 0) == Puzzle(7, 0)
  expect Puzzle(7, 0).plain != Puzzle(8, 0).plain and Puzzle(7, 5).plain != Puzzle(7, 6).plain
}
