import ./helpers { plain, written }

test "the postmistress passes up the largest saving when two smaller ones come to more" {
  telegram = plain("a b c d e f 1 d e f 2 a b c d e f 3 a b c")
  expect written(clerk.shorten(telegram)) == "ACORN 1 d e f 2 ACORN 3 a b c; ACORN = a b c d e f"
  expect written(shorten(telegram))
    == "ACORN BADGER 1 BADGER 2 ACORN BADGER 3 ACORN; ACORN = a b c; BADGER = d e f"
  expect clerk.shorten(telegram).bill() == 18 and shorten(telegram).bill() == 17
}

test "the postmistress leaves a message alone if no code pays" {
  expect shorten(plain("a b a b")) == plain("a b a b")
}
