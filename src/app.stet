// The state of a sitting. This module knows nothing about the screen.
import ./desk { Action, Desk, Motion }
import ./opinion { deserves_keeping, has_reached }
import ./puzzle { Puzzle }
import ./score { Aid, Outcome, Score }
import ./telegram { price }

pub table Rival | title: Str {
  clerk         | "clerk"
  postmistress  | "postmistress"
}

// Where a rival's codebook was opened.
pub type Origin = desk | receipt

pub type Screen =
  | desk
  | book(Rival, Desk, Origin)  // A rival's telegram, on a desk of its own that's only for browsing.
  | receipt
  | help

pub type Round {
  pub readonly puzzle: Frozen<Puzzle>,
  pub readonly desk: Desk,
  pub readonly score: Score = Score(),
}
  claim @desk.telegram.original == @puzzle.plain.original
  // Her marks are never for an earlier telegram.
  claim if @desk.opinion is some(given) {
    every number: Size {
      given.kept.has(number) == deserves_keeping(@desk.telegram, @puzzle.hers, number)
    }
  }
  // A round that's been sent unaided at her price is never charged for.
  claim if @score.is_helped() and @score.best_unaided is some(bill) { bill > price(@puzzle.hers) }

// Whether the star has been paid, or needn't be.
spec fn may_be_shown_help(round: Round) -> Bool {
  round.score.is_helped()
    or (round.score.best_unaided is some(bill) and bill <= price(round.puzzle.hers))
}

fn Round.new(seed: u32, index: Size) -> Round {
  puzzle = Puzzle(seed, index)
  Round { desk: Desk(puzzle.plain), puzzle: Frozen.of(puzzle) }
}

fn Round.outcome(self) -> Outcome { @score.outcome(@puzzle) }

fn Round.would_pay_for_help(self) -> Bool {
  claim result == not may_be_shown_help(self)

  @score.would_pay_for_help(@puzzle)
}

pub type App {
  pub readonly seed: u32,
  // Every round that's been opened is kept, so leaving one loses nothing.
  rounds: List<Round>,
  pub readonly current: Size = 0,
  pub readonly screen: Screen = :desk,
  // The help that the last key asked for, if it only got a warning.
  warning: Aid? = none,
  pub is_confirming_quit: Bool = false,
} where current < rounds.size
  // A codebook that's on show is the one behind that rival's price in this round.
  claim if @screen is :book(rival, book, _) {
    puzzle = @rounds[@current].puzzle
    identical(book.telegram, if rival is :clerk { puzzle.clerks } else { puzzle.hers })
  }
  // Her codebook is never on show before a try, or in a round that could still gain by it unpaid.
  claim if @screen is :book(:postmistress, _, _) {
    @rounds[@current].score.best() is not none and may_be_shown_help(@rounds[@current])
  }
  // Help is never forgotten, and no bill counts as unaided after it.
  claim every method {
    every at, round in old @rounds {
      if round.score.is_helped() {
        at < @rounds.size
          and @rounds[at].score.is_helped()
          and @rounds[at].score.best_unaided == round.score.best_unaided
          and (@rounds[at].score.was_sent_with_help() or not round.score.was_sent_with_help())
      }
    }
  }
  // A round keeps its puzzle, and nothing happens to it while the player is at another.
  claim every method {
    every at, round in old @rounds {
      at < @rounds.size
        and identical(@rounds[at].puzzle, round.puzzle)
        and (at == old @current or identical(@rounds[at], round))
    }
  }

pub fn App.new(seed: u32) -> App { App { seed, rounds: [Round(seed, 0)] } }

pub fn App.round(self) -> read Round { @rounds[@current] }

// The player's desk, unless a rival's telegram is on show.
pub fn App.desk_on_show(self) -> read Desk {
  if @screen is :book(_, book, _) { book } else { @round().desk }
}

pub fn App.move_cursor(edit self, motion: Motion) {
  if edit @screen is :book(_, book, _) {
    book.move_cursor(motion)
  } else {
    @act(:move_cursor(motion))
  }
}

// Does something at the player's own desk.
pub fn App.act(edit self, action: Action) { @rounds[@current].desk.apply(action) }

// Comes before every key, which is none if it isn't a character. A notice lasts until the next key,
// and so does a warning, unless that's the same key again.
pub fn App.begin_key(edit self, key: Char?) {
  @rounds[@current].desk.notice = none
  if @warning?.key != key { @warning = none }
}

pub fn App.show_desk(edit self) { @screen = :desk }

pub fn App.show_help(edit self) { @screen = :help }

pub fn App.wins(self) -> Int { @rounds.count(round => round.outcome() is not :not_won) }

pub fn App.helped_wins(self) -> Int { @rounds.count(round => round.outcome() is :won_with_help) }

// Whether a round that isn't won has codes, or any that undo or redo could bring back.
pub fn App.has_unfinished_work(self) -> Bool {
  claim every round in @rounds {
    if round.desk.has_codes_to_lose() {
      result or (round.score.best() is some(bill) and bill < price(round.puzzle.clerks))
    }
  }

  @rounds.any(round => round.outcome() is :not_won and round.desk.has_codes_to_lose())
}

pub fn App.next_round(edit self) {
  if @current + 1 == @rounds.size { @rounds.push(Round(@seed, @rounds.size)) }
  @current += 1
  @screen = :desk
}

pub fn App.previous_round(edit self) {
  if @current > 0 { @current -= 1 }
  @screen = :desk
}

pub fn App.send(edit self) {
  claim @round().score.was_sent_with_help() == (old self).round().score.is_helped()

  edit round = @rounds[@current]
  round.score.add_bill(round.desk.telegram.bill())
  @screen = :receipt
}

pub fn App.ask_for_hint(edit self) {
  edit round = @rounds[@current]
  round.desk.ask_for_hint(round.puzzle.hers)
}

pub fn App.ask_for_opinion(edit self) {
  edit round = @rounds[@current]
  round.desk.ask_for_opinion(round.puzzle.hers)
}

// If this help would cost a star, the first request only gets a warning, and the second pays.
fn App.warn_or_charge_for(edit self, aid: Aid) {
  claim may_be_shown_help(@round())
    == (may_be_shown_help((old self).round()) or old @warning == aid)

  edit round = @rounds[@current]
  if not round.would_pay_for_help() { return }
  if @warning == aid {
    round.score.pay_for_help()
    @warning = none
  } else {
    round.desk.notice = :help_costs_a_star(aid)
    @warning = aid
  }
}

// It costs nothing to hear that she has nothing to teach.
pub fn App.ask_for_lesson(edit self) {
  claim identical(@round().desk.telegram, (old self).round().desk.telegram)

  // No step is shown unpaid.
  claim if price(@round().desk.telegram) <= price(@round().puzzle.hers) {
    @round().score.is_helped() == (old self).round().score.is_helped()
  } else {
    Desk.teach.calls.size == if may_be_shown_help(@round()) { 1 } else { 0 }
  }

  if not has_reached(@round().desk.telegram, @round().puzzle.hers) {
    @warn_or_charge_for(:step)
    if @round().would_pay_for_help() { return }
  }

  edit round = @rounds[@current]
  round.desk.teach(round.puzzle.hers)
}

// The postmistress's codebook gives the answer away, so she only shows it after a try.
pub fn App.open_book(edit self, rival: Rival) {
  if rival is :postmistress and @round().score.best() is none {
    @rounds[@current].desk.notice = :send_before_her_codebook
    return
  }

  if rival is :postmistress {
    @warn_or_charge_for(:codebook)
    if @round().would_pay_for_help() { return }
  }

  book = Desk(match rival {
    :clerk => @round().puzzle.clerks
    :postmistress => @round().puzzle.hers
  })

  @screen = :book(rival, book, if @screen is :receipt { :receipt } else { :desk })
}

pub fn App.close_book(edit self) {
  @screen = if @screen is :book(_, _, :receipt) { :receipt } else { :desk }
}
