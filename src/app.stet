// The state of a sitting. This module knows nothing about the screen.
import ./desk { Action, Desk, Motion }
import ./opinion { deserves_keeping, has_reached }
import ./puzzle { Puzzle }
import ./telegram { price }

pub table Rival | title: Str {
  clerk         | "clerk"
  postmistress  | "postmistress"
}

// Where a rival's codebook was opened.
pub type Origin = desk | receipt

pub type Screen =
  | desk
  | book(Rival, Desk, Origin)  // A rival's telegram, on a desk of its own that's only for browsing.
  | receipt
  | help

// The ways that the postmistress helps at the cost of a star, and the keys that ask for them.
pub table Aid | key: Char {
  step        | 't'
  codebook    | 'p'
}

pub type Verdict = dearer | tied | beat_clerk | matched_postmistress | beat_postmistress

pub fn verdict(bill: Int, puzzle: Puzzle) -> Verdict {
  claim (result is :beat_clerk | :matched_postmistress | :beat_postmistress)
    == (bill < puzzle.clerks.bill())

  (clerks, hers) = (puzzle.clerks.bill(), puzzle.hers.bill())
  if bill < hers { return :beat_postmistress }
  if bill == hers { return :matched_postmistress }
  if bill < clerks { return :beat_clerk }
  if bill == clerks { :tied } else { :dearer }
}

pub type Round {
  pub readonly puzzle: Frozen<Puzzle>,
  pub readonly desk: Desk,
  // The lowest bill that the player has sent this message for.
  pub readonly best: Int? = none,
  // The same, but only of those that were sent before any help.
  best_unaided: Int? = none,
  // Whether the postmistress has shown a step or her codebook, other than for free.
  is_helped: Bool = false,
  // Whether that was so when the last bill was sent. Help that comes later leaves its receipt
  // alone.
  pub readonly was_sent_with_help: Bool = false,
}
  claim @desk.telegram.original == @puzzle.plain.original
  // Her marks are never for an earlier telegram.
  claim if @desk.opinion is some(given) {
    every number: Size {
      given.kept.has(number) == deserves_keeping(@desk.telegram, @puzzle.hers, number)
    }
  }
  // Until there's help, every bill counts as unaided.
  claim if not @is_helped { @best_unaided == @best and not @was_sent_with_help }
  // A round that's been sent unaided at her price is never charged for.
  claim if @is_helped and @best_unaided is some(bill) { bill > price(@puzzle.hers) }

// Whether the star has been paid, or needn't be.
spec fn may_be_shown_help(round: Round) -> Bool {
  round.is_helped or (round.best_unaided is some(bill) and bill <= price(round.puzzle.hers))
}

fn Round.new(seed: u32, index: Size) -> Round {
  puzzle = Puzzle(seed, index)
  Round { desk: Desk(puzzle.plain), puzzle: Frozen.of(puzzle) }
}

fn Round.is_won(self) -> Bool { @best is some(bill) and bill < @puzzle.clerks.bill() }

fn Round.is_won_unaided(self) -> Bool {
  @best_unaided is some(bill) and bill < @puzzle.clerks.bill()
}

// A player who has matched the postmistress alone has nothing left to be given away.
fn Round.is_help_free(self) -> Bool { @best_unaided is some(bill) and bill <= @puzzle.hers.bill() }

pub type App {
  pub readonly seed: u32,
  // Every round that's been opened is kept, so leaving one loses nothing.
  rounds: List<Round>,
  pub readonly current: Size = 0,
  pub readonly screen: Screen = :desk,
  // The help that the last key asked for, if it only got a warning.
  warning: Aid? = none,
  pub is_confirming_quit: Bool = false,
} where current < rounds.size
  // A codebook that's on show is the one behind that rival's price in this round.
  claim if @screen is :book(rival, book, _) {
    puzzle = @rounds[@current].puzzle
    identical(book.telegram, if rival is :clerk { puzzle.clerks } else { puzzle.hers })
  }
  // Her codebook is never on show before a try, or in a round that could still gain by it unpaid.
  claim if @screen is :book(:postmistress, _, _) {
    @rounds[@current].best is not none and may_be_shown_help(@rounds[@current])
  }
  // Help is never forgotten, and no bill counts as unaided after it.
  claim every method {
    every at, round in old @rounds {
      if round.is_helped {
        at < @rounds.size
          and @rounds[at].is_helped
          and @rounds[at].best_unaided == round.best_unaided
          and (@rounds[at].was_sent_with_help or not round.was_sent_with_help)
      }
    }
  }
  // A round keeps its puzzle, and nothing happens to it while the player is at another.
  claim every method {
    every at, round in old @rounds {
      at < @rounds.size
        and identical(@rounds[at].puzzle, round.puzzle)
        and (at == old @current or identical(@rounds[at], round))
    }
  }

pub fn App.new(seed: u32) -> App { App { seed, rounds: [Round(seed, 0)] } }

pub fn App.round(self) -> read Round { @rounds[@current] }

// The player's desk, unless a rival's telegram is on show.
pub fn App.desk_on_show(self) -> read Desk {
  if @screen is :book(_, book, _) { book } else { @round().desk }
}

pub fn App.move_cursor(edit self, motion: Motion) {
  if edit @screen is :book(_, book, _) {
    book.move_cursor(motion)
  } else {
    @act(:move_cursor(motion))
  }
}

// Does something at the player's own desk.
pub fn App.act(edit self, action: Action) {
  edit round = @rounds[@current]
  round.desk.apply(action, round.puzzle.hers)
}

// Comes before every key, which is none if it isn't a character. A notice lasts until the next key,
// and so does a warning, unless that's the same key again.
pub fn App.begin_key(edit self, key: Char?) {
  @rounds[@current].desk.notice.clear()
  if @warning?.key != key { @warning = none }
}

pub fn App.show_desk(edit self) { @screen = :desk }

pub fn App.show_help(edit self) { @screen = :help }

pub fn App.wins(self) -> Int { @rounds.count(round => round.is_won()) }

pub fn App.helped_wins(self) -> Int {
  @rounds.count(round => round.is_won() and not round.is_won_unaided())
}

// Whether quitting would throw away a codebook that the player is still working on.
pub fn App.has_unfinished_work(self) -> Bool {
  claim every round in @rounds {
    if round.desk.has_codes_to_lose() {
      result or (round.best is some(bill) and bill < price(round.puzzle.clerks))
    }
  }

  @rounds.any(round => not round.is_won() and round.desk.has_codes_to_lose())
}

pub fn App.next_round(edit self) {
  if @current + 1 == @rounds.size { @rounds.push(Round(@seed, @rounds.size)) }
  @current += 1
  @screen = :desk
}

pub fn App.previous_round(edit self) {
  if @current > 0 { @current -= 1 }
  @screen = :desk
}

pub fn App.send(edit self) {
  claim @round().was_sent_with_help == (old self).round().is_helped

  edit round = @rounds[@current]
  bill = round.desk.telegram.bill()
  round.best = min(bill, round.best else bill)
  if not round.is_helped { round.best_unaided = round.best }
  round.was_sent_with_help = round.is_helped
  @screen = :receipt
}

// Returns whether the postmistress may go ahead. If that would cost a star, the first request only
// gets a warning, and the second makes the round helped.
fn App.ask_for_help(edit self, aid: Aid) -> Bool {
  claim result == (may_be_shown_help((old self).round()) or old @warning == aid)
  claim result == may_be_shown_help(@round())

  edit round = @rounds[@current]
  if round.is_helped or round.is_help_free() { return true }
  if @warning == aid {
    round.is_helped = true
    @warning = none
    return true
  }

  round.desk.notice = "The postmistress's help costs a star. Press {aid.key} again to go ahead.\nThis round would then earn two stars at most, unless you beat her price."
  @warning = aid
  false
}

// It costs nothing to hear that she has nothing to teach.
pub fn App.ask_for_lesson(edit self) {
  claim identical(@round().desk.telegram, (old self).round().desk.telegram)

  // No step is shown unpaid.
  claim if price(@round().desk.telegram) <= price(@round().puzzle.hers) {
    @round().is_helped == (old self).round().is_helped
  } else {
    Desk.teach.calls.size == if may_be_shown_help(@round()) { 1 } else { 0 }
  }

  if has_reached(@round().desk.telegram, @round().puzzle.hers) or @ask_for_help(:step) {
    edit round = @rounds[@current]
    round.desk.teach(round.puzzle.hers)
  }
}

// The postmistress's codebook gives the answer away, so she only shows it after a try.
pub fn App.open_book(edit self, rival: Rival) {
  if rival is :postmistress and @round().best is none {
    @rounds[@current].desk.notice =
      "The postmistress will show you her codebook once you've sent your own, with s."
    return
  }

  if rival is :postmistress and not @ask_for_help(:codebook) { return }

  book = Desk(match rival {
    :clerk => @round().puzzle.clerks
    :postmistress => @round().puzzle.hers
  })

  @screen = :book(rival, book, if @screen is :receipt { :receipt } else { :desk })
}

pub fn App.close_book(edit self) {
  @screen = if @screen is :book(_, _, :receipt) { :receipt } else { :desk }
}

test "the verdict goes by both prices" {
  puzzle = Puzzle(1, 1)
  (clerks, hers) = (puzzle.clerks.bill(), puzzle.hers.bill())
  verdicts = [clerks + 1, clerks, clerks - 1, hers, hers - 1].map(bill => verdict(bill, puzzle))
  expect verdicts == Verdict.all
}
