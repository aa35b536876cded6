// Moving the cursor, selecting a run and ticking its places.
part of desk

pub fn Desk.move_cursor(edit self, motion: Motion) {
  claim identical(@telegram, old @telegram)

  match motion {
    :step(direction) => @step(direction)
    :jump(direction) => @jump(direction)
    :switch_section => @switch_section()
    :move_to(place) => @move_to(place)
  }
}

pub fn Desk.tile(self) -> Tile { @telegram.tiles(@cursor.line)[@cursor.start] }

// The places that the cursor can go to, in reading order.
fn Desk.stops(self) -> List<Place> {
  match @mode {
    :browsing => @telegram.places()
    :selecting(_) => @telegram.places().filter(place => place.line == @cursor.line)
    :choosing(choice) => choice.candidates
  }
}

// Moves the cursor, unless it can't go there.
fn Desk.move_to(edit self, place: Place) {
  if @stops().has(place) { @cursor = place }
}

fn Desk.step(edit self, direction: Direction) {
  stops = @stops()
  at = stops.find(@cursor) else panic("the cursor is on one of its stops")
  if stops.get(if direction is :back { at - 1 } else { at + 1 }) is some(place) { @cursor = place }
}

// Goes to the first or the last stop in the message, or in the definition that the cursor is in.
fn Desk.jump(edit self, direction: Direction) {
  stops = @stops().filter(place => place.line == @cursor.line)
  @cursor = if direction is :back { stops[0] } else { stops[stops.size - 1] }
}

// Goes from the message to the codebook, or back.
fn Desk.switch_section(edit self) {
  line = if @cursor.line is :message { @telegram.lines().get(1) else return } else { :message }
  @move_to(Place { line, start: 0 })
}

// The run that's being selected, and where it begins.
pub fn Desk.selection(self) -> (Place, List<Tile>)? {
  :selecting(anchor) = @mode else return none
  (first, last) = (min(anchor, @cursor.start), max(anchor, @cursor.start))
  (Place { line: @cursor.line, start: first }, copy @telegram.tiles(@cursor.line)[first..last + 1])
}

fn Desk.start_selection(edit self) { @mode = :selecting(@cursor.start) }

fn Desk.cancel(edit self) { @mode = :browsing }

// The selected occurrence and as many others as fit around it, or none if there's nothing to code.
pub fn Desk.proposal(self) -> Choice? {
  claim if result is some(choice) {
    is_choice_in(@telegram, choice) and not choice.candidates.is_empty()
  }

  (place, run) = try @selection()
  candidates = @telegram.occurrences(run)
  if run.size < 2 or candidates.is_empty() { return none }

  var choice = Choice(run, candidates)
  if choice.candidates.has(place) { choice.toggle(place) }  // A whole definition isn't one.
  choice.tick_rest()
  choice
}

fn Desk.finish_selection(edit self) {
  (place, run) = @selection() else return
  if @proposal() is some(choice) {
    @cursor = if choice.is_ticked(place) { place } else { choice.candidates[0] }
    @mode = :choosing(choice)
  } else if run.size < 2 {
    @notice = :run_too_short
  } else {
    @notice = :run_is_only_a_definition
  }
}

// Ticks or unticks the place at the cursor.
fn Desk.toggle(edit self) {
  claim if (old @mode) is :choosing(before) {
    @mode is :choosing(after)
      and after.run == before.run
      and after.is_ticked(@cursor) != before.is_ticked(@cursor)
      and every other: Place {
        if other != @cursor {
          after.is_ticked(other)
            == (before.is_ticked(other) and not share_a_tile(other, @cursor, before.run.size))
        }
      }
  }

  claim @cursor == old @cursor

  if edit @mode is :choosing(choice) { choice.toggle(@cursor) }
}
