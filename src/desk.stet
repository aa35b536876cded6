// The player's work on one telegram. This module knows nothing about the screen.
import ./advice { Advice, is_true_quote }
import ./choice { Choice, share_a_tile }
import ./clerk
import ./lesson
import ./notice { Notice }
import ./opinion { Opinion, has_reached }
import ./telegram {
  Place, Side, Stretch, Telegram, beside, code_worth, is_encoded, is_spliced, is_stretched,
  is_struck, can_stretch, move_saving, price,
}
import ./tiles { Tile }

pub type Direction = back | forward

// A way to move the cursor.
pub type Motion = step(Direction) | jump(Direction) | switch_section | move_to(Place)

// What the player can do at the desk alone. Asking a rival for advice has methods of its own.
pub type Action =
  | move_cursor(Motion)
  | start_selection
  | finish_selection
  | toggle
  | confirm
  | cancel
  | spell_out
  | strike
  | stretch(Side)
  | wipe
  | undo
  | redo

pub type Mode =
  | browsing
  | selecting(anchor: Size)  // The run reaches from this tile to the cursor, in the cursor's line.
  | choosing(Choice)

type Snapshot { telegram: Telegram, cursor: Place }

spec fn is_snapshot_of(snapshot: Frozen<Snapshot>, desk: Desk) -> Bool {
  identical(snapshot.telegram, desk.telegram) and snapshot.cursor == desk.cursor
}

// Whether the choice is among all the occurrences of its run in this telegram, and nothing else.
spec fn is_choice_in(telegram: Telegram, choice: Choice) -> Bool {
  every place: Place {
    choice.candidates.has(place) == telegram.is_occurrence(choice.run, place)
  }
}

const first_tile = Place { line: :message, start: 0 }

pub type Desk {
  pub readonly telegram: Telegram,
  pub readonly cursor: Place = first_tile,
  pub readonly mode: Mode = :browsing,
  // What the player is told about the last key, if anything.
  pub notice: Notice? = none,
  // What the postmistress said of this telegram, if she's been asked since it last changed.
  pub readonly opinion: Opinion? = none,
  // The whole app is copied for every key, so the copies share these.
  past: List<Frozen<Snapshot>> = [],
  future: List<Frozen<Snapshot>> = [],
}
  claim if @mode is :choosing(choice) {
    is_choice_in(@telegram, choice) and choice.candidates.has(@cursor)
  }
  // A desk is only ever for one message, wherever undo and redo lead.
  claim every snapshot in @past { snapshot.telegram.original == @telegram.original }
  claim every snapshot in @future { snapshot.telegram.original == @telegram.original }
  claim every method { @telegram.original == old @telegram.original }

pub fn Desk.new(take telegram: Telegram) -> Desk {
  require not telegram.message.is_empty()  // The cursor has to be on a tile.

  Desk { telegram }
}

pub fn Desk.apply(edit self, action: Action) {
  // Looking around, choosing and canceling never cost the player anything.
  claim if action is not (:confirm | :spell_out | :strike | :stretch(_) | :wipe | :undo | :redo) {
    identical(@telegram, old @telegram)
  }

  // If there's nothing to lose, no run of undos and redos turns up a code. Nor can they, or a wipe,
  // hide one.
  claim if action is :undo | :redo | :wipe {
    @has_codes_to_lose() == (old self).has_codes_to_lose()
  }

  match action {
    :move_cursor(motion) => @move_cursor(motion)
    :start_selection => @start_selection()
    :finish_selection => @finish_selection()
    :toggle => @toggle()
    :confirm => @confirm()
    :cancel => @cancel()
    :spell_out => @spell_out()
    :strike => @strike()
    :stretch(side) => @stretch(side)
    :wipe => @wipe()
    :undo => @undo()
    :redo => @redo()
  }
}

pub fn Desk.move_cursor(edit self, motion: Motion) {
  claim identical(@telegram, old @telegram)

  match motion {
    :step(direction) => @step(direction)
    :jump(direction) => @jump(direction)
    :switch_section => @switch_section()
    :move_to(place) => @move_to(place)
  }
}

pub fn Desk.tile(self) -> Tile { @telegram.tiles(@cursor.line)[@cursor.start] }

// The places that the cursor can go to, in reading order.
fn Desk.stops(self) -> List<Place> {
  match @mode {
    :browsing => @telegram.places()
    :selecting(_) => @telegram.places().filter(place => place.line == @cursor.line)
    :choosing(choice) => choice.candidates
  }
}

// Moves the cursor, unless it can't go there.
fn Desk.move_to(edit self, place: Place) {
  if @stops().has(place) { @cursor = place }
}

fn Desk.step(edit self, direction: Direction) {
  stops = @stops()
  at = stops.find(@cursor) else panic("the cursor is on one of its stops")
  if stops.get(if direction is :back { at - 1 } else { at + 1 }) is some(place) { @cursor = place }
}

// Goes to the start or the end of the message, or of the definition that the cursor is in.
fn Desk.jump(edit self, direction: Direction) {
  stops = @stops().filter(place => place.line == @cursor.line)
  @cursor = if direction is :back { stops[0] } else { stops[stops.size - 1] }
}

// Goes from the message to the codebook, or back.
fn Desk.switch_section(edit self) {
  line = if @cursor.line is :message { @telegram.lines().get(1) else return } else { :message }
  @move_to(Place { line, start: 0 })
}

// The run that's being selected, and where it begins.
pub fn Desk.selection(self) -> (Place, List<Tile>)? {
  :selecting(anchor) = @mode else return none
  (first, last) = (min(anchor, @cursor.start), max(anchor, @cursor.start))
  (Place { line: @cursor.line, start: first }, copy @telegram.tiles(@cursor.line)[first..last + 1])
}

fn Desk.start_selection(edit self) { @mode = :selecting(@cursor.start) }

fn Desk.cancel(edit self) { @mode = :browsing }

// The selected occurrence and as many others as fit around it, or none if there's nothing to code.
pub fn Desk.proposal(self) -> Choice? {
  claim if result is some(choice) {
    is_choice_in(@telegram, choice) and not choice.candidates.is_empty()
  }

  (place, run) = try @selection()
  candidates = @telegram.occurrences(run)
  if run.size < 2 or candidates.is_empty() { return none }

  var choice = Choice(run, candidates)
  if choice.candidates.has(place) { choice.toggle(place) }  // A whole definition isn't one.
  choice.tick_rest()
  choice
}

fn Desk.finish_selection(edit self) {
  (place, run) = @selection() else return
  if @proposal() is some(choice) {
    @cursor = if choice.is_ticked(place) { place } else { choice.candidates[0] }
    @mode = :choosing(choice)
  } else if run.size < 2 {
    @notice = :run_too_short
  } else {
    @notice = :run_is_only_a_definition
  }
}

// Ticks or unticks the place at the cursor.
fn Desk.toggle(edit self) {
  claim if (old @mode) is :choosing(before) {
    @mode is :choosing(after)
      and after.run == before.run
      and after.is_ticked(@cursor) != before.is_ticked(@cursor)
      and every other: Place {
        if other != @cursor {
          after.is_ticked(other)
            == (before.is_ticked(other) and not share_a_tile(other, @cursor, before.run.size))
        }
      }
  }

  claim @cursor == old @cursor

  if edit @mode is :choosing(choice) { choice.toggle(@cursor) }
}

fn Desk.snapshot(self) -> Frozen<Snapshot> {
  Frozen.of(Snapshot { telegram: @telegram, cursor: @cursor })
}

// Comes before each change to the telegram, so that it can be undone. It also drops any selection
// or choice, whose places the change would move, and the postmistress's marks.
fn Desk.remember(edit self) {
  @past.push(@snapshot())
  @future.clear()
  @mode = :browsing
  @opinion = none
}

fn Desk.restore(edit self, snapshot: Frozen<Snapshot>) {
  proved require snapshot.telegram.original == @telegram.original

  @cursor = snapshot.cursor
  @telegram = snapshot.telegram
  @mode = :browsing
  @opinion = none
}

fn Desk.undo(edit self) {
  claim if (old @past).last() is some(earlier) {
    is_snapshot_of(earlier, self)
      and identical(@past[..], (old @past)[..(old @past).size - 1])
      and @future.last() is some(later)
      and is_snapshot_of(later, old self)
  }

  earlier = @past.pop() else {
    @notice = :nothing_to_undo
    return
  }

  @future.push(@snapshot())
  @restore(earlier)
}

fn Desk.redo(edit self) {
  claim if (old @future).last() is some(later) { is_snapshot_of(later, self) }

  later = @future.pop() else {
    @notice = :nothing_to_redo
    return
  }

  @past.push(@snapshot())
  @restore(later)
}

// Whether there are codes on the form, or any that undo or redo could bring back.
pub fn Desk.has_codes_to_lose(self) -> Bool {
  claim if not @telegram.entries.is_empty() { result }

  not @telegram.entries.is_empty()
    or @past.any(earlier => not earlier.telegram.entries.is_empty())
    or @future.any(later => not later.telegram.entries.is_empty())
}

// Replaces the ticked occurrences.
fn Desk.confirm(edit self) {
  // It's never refused, so the panic below can't happen.
  claim Telegram.encode never failed
  claim if (old @mode) is :choosing(choice) and not choice.move().places.is_empty() {
    is_encoded(old @telegram, @telegram, choice.move())
      and price(@telegram) == price(old @telegram) - move_saving(old @telegram, choice.move())
  } else {
    identical(@telegram, old @telegram)
  }

  :choosing(choice) = @mode else return
  move = choice.move()
  if move.places.is_empty() {
    @notice = :nothing_ticked
    return
  }

  // The cursor lands on a new code tile, which those before it in its line have pulled leftward.
  landing = if choice.is_ticked(@cursor) { @cursor } else { move.places[0] }
  earlier = move.places.count(place => place.line == landing.line and place.start < landing.start)
  @remember()
  @telegram.encode(move) catch _ { panic("ticked places are occurrences that don't overlap") }
  @cursor = Place { line: landing.line, start: landing.start - earlier * (move.run.size - 1) }
}

// Puts its definition in place of the code tile at the cursor.
fn Desk.spell_out(edit self) {
  claim if (old self).tile() is :code(code) {
    is_spliced(old @telegram, @telegram, old @cursor, 1, (old @telegram).entries[code.number].tiles)
  } else {
    identical(@telegram, old @telegram)
  }

  :code(code) = @tile() else {
    @notice = :no_code_to_open
    return
  }

  @remember()
  @telegram.spell_out(code.number, @cursor)
}

// The code that the player is looking at. In the message that's the cursor's tile. In the codebook
// it's the entry that the cursor is in, even if it's on another code's tile.
pub fn Desk.code_in_focus(self) -> Size? {
  if @cursor.line is :entry(number) { return number }
  if @tile() is :code(code) { code.number } else { none }
}

fn Desk.strike(edit self) {
  claim if (old self).code_in_focus() is some(number) {
    is_struck(old @telegram, @telegram, number)
      and price(@telegram) == price(old @telegram) + code_worth(old @telegram, number)
  } else {
    identical(@telegram, old @telegram)
  }

  number = @code_in_focus() else {
    @notice = :no_code_to_strike
    return
  }

  // The cursor lands where the code is spelled out, which its earlier tiles have pushed rightward.
  growth = @telegram.entries[number].tiles.size - 1
  start = if @cursor.line is :message {
    @cursor.start + growth * @telegram.message[..@cursor.start].count(tile => tile.is_code(number))
  } else {
    @telegram.message.find_where(tile => tile.is_code(number)) else 0
  }

  @remember()
  @telegram.strike(number)
  @cursor = Place { line: :message, start }
  @notice = :struck(number)
}

// The stretch at the cursor, if it can be made.
spec fn stretch_on_offer(desk: Desk, side: Side) -> Stretch? {
  row = desk.telegram.tiles(desk.cursor.line)
  :code(code) = row[desk.cursor.start] else return none
  neighbor = try row.get(desk.cursor.start + if side is :left { -1 } else { 1 })
  stretch = Stretch { code, side, neighbor }
  if can_stretch(desk.telegram, stretch) { stretch } else { none }
}

// Stretches the code at the cursor over the tile on this side of it.
fn Desk.stretch(edit self, side: Side) {
  claim if stretch_on_offer(old self, side) is some(stretch) {
    is_stretched(old @telegram, @telegram, stretch)
      and price(@telegram) <= price(old @telegram)
      and @notice == :stretched(
        @telegram.entries[stretch.code.number].code,
        price(old @telegram) - price(@telegram),
      )
  } else {
    identical(self, Desk { ..old self, notice: @notice })
  }

  claim if stretch_on_offer(old self, side) is not none {
    @past.last() is some(earlier)
      and is_snapshot_of(earlier, old self)
      and identical(@past[..@past.size - 1], (old @past)[..])
  }

  :code(code) = @tile() else {
    @notice = :no_code_to_stretch
    return
  }

  row = @telegram.tiles(@cursor.line)
  neighbor = beside(row, @cursor.start, side) else {
    @notice = :no_neighbor(code.number, side)
    return
  }

  stretch = Stretch { code, side, neighbor }
  if @telegram.obstacle(stretch) is some(obstacle) {
    @notice = :stretch_refused(stretch, obstacle)
    return
  }

  // The cursor's tile is pulled leftward by each neighbor that goes from before it.
  earlier = row[..@cursor.start].count(tile => tile.is_code(code.number))
  start = @cursor.start - earlier - if side is :left { 1 } else { 0 }
  @remember()
  saving = @telegram.stretch(stretch)
  @cursor = Place { line: @cursor.line, start }
  @notice = :stretched(@telegram.entries[code.number].code, saving)
}

// One undo after a stretch brings back the telegram, the cursor and the earlier history, and one
// redo the stretch.
pub fn stretch_is_one_step(before: Desk, side: Side) -> ProofOnly<Bool> {
  claim result

  var desk = copy before
  desk.stretch(side)
  after = copy desk
  desk.undo()
  undone = copy desk
  desk.redo()
  proof_only(
    if stretch_on_offer(before, side) is not none {
      identical(undone.telegram, before.telegram)
        and undone.cursor == before.cursor
        and identical(undone.past, before.past)
        and identical(desk.telegram, after.telegram)
        and desk.cursor == after.cursor
    }
  )
}

// Strikes out every code.
fn Desk.wipe(edit self) {
  claim @telegram.entries.is_empty()

  if @telegram.entries.is_empty() { return }

  @remember()
  @telegram = Telegram(@telegram.original)
  @cursor = first_tile
  @notice = :wiped
}

// Whether Enter would make just the advised move, x would strike out just its code, or o would open
// just its tile, for the saving that it states. The claims on `confirm`, `strike` and `spell_out`
// say what those keys then do.
spec fn is_set_up_for(desk: Desk, advice: Advice) -> Bool {
  match advice.change {
    :encode(move) => desk.mode is :choosing(choice)
      and choice.run == move.run
      and (every place: Place { choice.move().places.has(place) == move.places.has(place) })
      and not choice.move().places.is_empty()
      and move_saving(desk.telegram, choice.move()) == advice.saving
    :strike(number) => desk.mode is :browsing
      and desk.code_in_focus() == number
      and desk.telegram.entries.has(number)
      and -code_worth(desk.telegram, number) == advice.saving
    :spell_out(_, place) =>
      desk.mode is :browsing and desk.cursor == place and is_true_quote(desk.telegram, advice)
  }
}

// Sets advice up, so that one more key takes it.
fn Desk.set_up(edit self, advice: Advice) {
  proved require is_true_quote(@telegram, advice)
  claim identical(@telegram, old @telegram) and is_set_up_for(self, advice)

  match advice.change {
    :encode(move) => {
      @cursor = move.places[0]
      @mode = :choosing(Choice.of_move(move, @telegram.occurrences(move.run)))
    }
    :strike(number) => {
      @mode = :browsing
      @cursor = Place { line: :entry(number), start: 0 }
    }
    :spell_out(_, place) => {
      @mode = :browsing
      @cursor = place
    }
  }
}

pub fn Desk.ask_for_hint(edit self, hers: Telegram) {
  claim identical(@telegram, old @telegram)
  claim if clerk.hint(old @telegram) is some(given) { is_set_up_for(self, given.advice()) }

  hint = clerk.hint(@telegram) else {
    @notice = :no_hint(has_reached(@telegram, hers))
    return
  }

  @set_up(hint.advice())
  @notice = :hint(hint)
}

pub fn Desk.ask_for_opinion(edit self, hers: Telegram) {
  claim identical(@telegram, old @telegram)

  if has_reached(@telegram, hers) {
    @notice = :nothing_to_teach
    return
  }

  given = Opinion(@telegram, hers)
  @notice = :opinion(given)
  @opinion = given
}

// Sets the postmistress's next step up. The app has to charge for it first.
pub fn Desk.teach(edit self, hers: Telegram) {
  claim identical(@telegram, old @telegram)
  claim if lesson.next(old @telegram, hers) is some(given) {
    is_set_up_for(self, given.step)
  } else {
    @mode == old @mode and @cursor == old @cursor
  }

  given = lesson.next(@telegram, hers) else {
    @notice = :nothing_to_teach
    return
  }

  @set_up(given.step)
  @notice = :lesson(given)
}
