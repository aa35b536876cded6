import ./helpers { in_entry, in_message, notice_on }
import ./telegram { Place, Telegram }
import ./tiles { Tile }

fn App.go_to(edit self, place: Place) {
  @move_cursor(:move_to(place))
  expect @round().desk.cursor == place
}

// Selects `size` tiles at the first of the places, ticks just those places, and confirms.
fn App.code_at(edit self, places: [Place], size: Size) {
  @go_to(places[0])
  @act(:start_selection)
  @go_to(Place { ..places[0], start: places[0].start + size - 1 })
  @act(:finish_selection)
  :choosing(offered) = copy @round().desk.mode else panic("the run wasn't accepted")
  for place in offered.move().places + places {
    @go_to(place)
    @act(:toggle)
  }

  @act(:confirm)
}

// Where the code `number` stands in `tiles`, while only the codes in `made` are single tiles.
fn starts_of(number: Size, tiles: [Tile], made: Map<Size, Size>) -> List<Size> {
  var starts = List<Size>(), start: Size = 0
  for tile in tiles {
    if tile.is_code(number) { starts.push(start) }
    start += if tile is :code(code) and not made.has(code.number) {
      code.words.value.size
    } else {
      1
    }
  }

  starts
}

// Copies a codebook as a player could, longest phrase first.
fn App.copy_out(edit self, model: Telegram) {
  var made = Map<Size, Size>()  // From the model's numbers to the player's.
  for line in reverse model.lines() {
    :entry(number) = line else continue
    var places = starts_of(number, model.message, made).map(start => in_message(start))
    for outer, own in made {
      starts = starts_of(number, model.entries[outer].tiles, made)
      places.extend(starts.map(start => Place { line: :entry(own), start }))
    }

    made[number] = @round().desk.telegram.free_number()
    @code_at(places, model.entries[number].code.words.value.size)
  }
}

test "a player who copies the postmistress's codebook wins the round at her price" (
  seed: u32,
  level: u8,
) {
  set_time_limit(300s)
  index = level % 6
  var app = App { seed, rounds: [Round(seed, index)] }
  hers = copy app.round().puzzle.hers
  app.copy_out(hers)
  app.send()
  expect app.round().score.best() == hers.bill() and app.wins() == 1
}

// Whole jobs in a sitting of two rounds. A near win is between the two rivals' prices.
type Deed = win | near_win | wipe | undo | send | ask(Aid) | ask_twice(Aid) | other_key | switch

type Deeds = List<Deed> where it.size <= 20

// A round's score, kept as a plain list of the bills that were sent, and whether each was helped.
type Ledger { is_helped: Bool = false, sent: List<(Int, Bool)> = [] }

fn Ledger.has_sent_unaided(self, most: Int) -> Bool {
  @sent.any(((bill, was_helped)) => bill <= most and not was_helped)
}

// Presses t or p, and returns whether she showed a step or her codebook.
fn App.is_shown(edit self, aid: Aid) -> Bool {
  @begin_key(aid.key)
  if aid is :step { @ask_for_lesson() } else { @open_book(:postmistress) }
  is_shown = @screen is :book(_, _, _) or notice_on(@round().desk).contains("counting this one")
  @act(:cancel)
  @show_desk()
  is_shown
}

fn App.strike_cheapest(edit self) {
  mine = copy @round().desk.telegram
  number = mine.entries.keys().min_by(number => mine.worth(number)) else panic("there's no code")
  @go_to(in_entry(number, 0))
  @act(:strike)
}

// The clerk pays 97d for this message. She pays 94d, with a code that saves just a penny.
fn two_rounds() -> List<Round> { List.filled(2, Round(1, 5)) }

test "warnings, receipts and wins agree with a ledger of what was shown and sent" (deeds: Deeds) {
  set_time_limit(300s)
  var app = App { seed: 1, rounds: two_rounds() }, ledgers = [Ledger {}, Ledger {}]
  var warned: Aid? = none
  hers = copy app.round().puzzle.hers
  (clerks_price, her_price) = (97, 94)
  for deed in deeds {
    edit ledger = ledgers[app.current]
    bill = app.round().desk.telegram.bill()
    if deed is not (:ask(_) | :ask_twice(_)) {
      app.begin_key(none)
      warned = none
    }

    match deed {
      :win | :near_win => {
        app.act(:wipe)
        app.copy_out(hers)
        if deed is :near_win { app.strike_cheapest() }
      }
      :wipe => app.act(:wipe)
      :undo => app.act(:undo)
      :send => {
        app.send()
        expect app.round().score.was_sent_with_help() == ledger.is_helped
        ledger.sent.push((bill, ledger.is_helped))
        app.show_desk()
      }
      :ask(aid) | :ask_twice(aid) => for _ in 0..if deed is :ask(_) { 1 } else { 2 } {
        has_something = if aid is :step { bill > her_price } else { not ledger.sent.is_empty() }
        is_charged =
          has_something and not ledger.is_helped and not ledger.has_sent_unaided(her_price)
        only_warns = is_charged and warned != aid
        expect app.is_shown(aid) == (has_something and not only_warns)
        expect notice_on(app.round().desk).contains("costs a star") == only_warns
        if is_charged and not only_warns { ledger.is_helped = true }
        warned = if only_warns { aid } else { none }
      }
      :other_key => {}
      :switch => if app.current == 0 { app.next_round() } else { app.previous_round() }
    }

    won = ledgers.filter(round => round.sent.any(((sent, _)) => sent < clerks_price))
    expect app.wins() == won.size
    expect app.helped_wins() == won.count(round => not round.has_sent_unaided(clerks_price - 1))
  }
}

test "a round that was won before the help isn't counted apart, though its later bills are helped" {
  var app = App { seed: 1, rounds: two_rounds() }
  app.copy_out(copy app.round().puzzle.hers)
  app.strike_cheapest()
  app.send()
  expect app.round().score.best() == 95 and not app.is_shown(:step) and app.is_shown(:step)
  app.act(:undo)
  app.send()
  expect app.round().score.best() == 94 and app.round().score.was_sent_with_help()
  expect app.wins() == 1 and app.helped_wins() == 0
}
