// What beats the clerk, what a bill earns, and what the postmistress's help costs.
import ./puzzle { Puzzle }
import ./telegram { price }

// A tie with the clerk isn't a win.
fn highest_winning_bill(puzzle: Puzzle) -> Int { puzzle.clerks.bill() - 1 }

pub fn beats_clerk(bill: Int, puzzle: Puzzle) -> Bool {
  claim result == (bill < price(puzzle.clerks))

  bill <= highest_winning_bill(puzzle)
}

pub type Verdict = dearer | tied | beat_clerk | matched_postmistress | beat_postmistress

pub fn verdict(bill: Int, puzzle: Puzzle) -> Verdict {
  claim (result is :beat_clerk | :matched_postmistress | :beat_postmistress)
    == (bill < puzzle.clerks.bill())

  if not beats_clerk(bill, puzzle) {
    return if bill == puzzle.clerks.bill() { :tied } else { :dearer }
  }

  her_price = puzzle.hers.bill()
  if bill > her_price { return :beat_clerk }
  if bill == her_price { :matched_postmistress } else { :beat_postmistress }
}

pub table stars(verdict: Verdict, is_helped: Bool) -> Size {
  :dearer               | _     => 0
  :tied                 | _     => 1
  :beat_clerk           | _     => 2
  :matched_postmistress | true  => 2
  :matched_postmistress | false => 3
  :beat_postmistress    | _     => 4
}

// The ways that the postmistress helps at the cost of a star, and the keys that ask for them.
pub table Aid | key: Char {
  step        | 't'
  codebook    | 'p'
}

// Whether the star has been paid for her help. Help that's free doesn't count.
type Help =
  | unpaid
  | paid                // Nothing has been sent since.
  | paid_and_sent(Int)  // This is the lowest bill that's been sent since.

// All that counts toward one round's score.
pub type Score {
  // The lowest bill that was sent before any help.
  pub readonly best_unaided: Int? = none,
  help: Help = :unpaid,
}
  // Until there's help, every bill counts as unaided.
  claim if not @is_helped() { @best_unaided == @best() and not @was_sent_with_help() }

pub fn Score.new() -> Score { Score {} }

pub fn Score.is_helped(self) -> Bool { @help is not :unpaid }

// Whether the last bill was sent after the help. Help that comes later leaves its receipt alone.
pub fn Score.was_sent_with_help(self) -> Bool { @help is :paid_and_sent(_) }

// The lowest bill that's been sent, with help or without.
pub fn Score.best(self) -> Int? {
  :paid_and_sent(helped) = @help else return @best_unaided
  min(helped, @best_unaided else helped)
}

pub fn Score.add_bill(edit self, bill: Int) {
  claim @best() == min(bill, (old self).best() else bill)

  match @help {
    :unpaid => @best_unaided = min(bill, @best_unaided else bill)
    :paid => @help = :paid_and_sent(bill)
    :paid_and_sent(lowest) => @help = :paid_and_sent(min(bill, lowest))
  }
}

// A player who has matched the postmistress alone has nothing left to be given away.
pub fn Score.would_pay_for_help(self, puzzle: Puzzle) -> Bool {
  not @is_helped() and not (@best_unaided is some(bill) and bill <= puzzle.hers.bill())
}

pub fn Score.pay_for_help(edit self) {
  proved require not @is_helped()
  claim @is_helped() and @best() == (old self).best()

  @help = :paid
}

// A round that was won before the help stays won unaided.
pub type Outcome = not_won | won_with_help | won_unaided

pub fn Score.outcome(self, puzzle: Puzzle) -> Outcome {
  if @best_unaided is some(bill) and beats_clerk(bill, puzzle) { return :won_unaided }
  if @help is :paid_and_sent(bill) and beats_clerk(bill, puzzle) {
    :won_with_help
  } else {
    :not_won
  }
}

// What's left to do with the bill that's on the desk.
pub type Target =
  | won_at(Int)  // A winning bill has been sent, and this one is no lower.
  | send
  | save(Int)  // It has to come down by this much to beat the clerk.

pub fn Score.target(self, bill: Int, puzzle: Puzzle) -> Target {
  if @best() is some(best) and best <= bill and beats_clerk(best, puzzle) { return :won_at(best) }
  if beats_clerk(bill, puzzle) { :send } else { :save(bill - highest_winning_bill(puzzle)) }
}

test "the verdict goes by both prices" {
  puzzle = Puzzle(1, 1)
  (clerks, hers) = (puzzle.clerks.bill(), puzzle.hers.bill())
  verdicts = [clerks + 1, clerks, clerks - 1, hers, hers - 1].map(bill => verdict(bill, puzzle))
  expect verdicts == Verdict.all
}

test "a helped bill earns two stars at most, unless it beats the postmistress" {
  expect Verdict.all.map(verdict => stars(verdict, false)) == [0, 1, 2, 3, 4]
  expect Verdict.all.map(verdict => stars(verdict, true)) == [0, 1, 2, 2, 4]
}
