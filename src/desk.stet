// The player's work on one telegram. This module knows nothing about the screen.
import ./telegram { Place, Telegram }
import ./tiles { Tile }

pub type Direction = back | forward

pub type Desk {
  pub readonly telegram: Telegram,
  pub readonly cursor: Place = Place { line: :message, start: 0 },
}

pub fn Desk.new(take telegram: Telegram) -> Desk {
  require not telegram.message.is_empty()  // The cursor has to be on a tile.

  Desk { telegram }
}

pub fn Desk.tile(self) -> Tile { @telegram.tiles(@cursor.line)[@cursor.start] }

// The places that the cursor can go to, in reading order.
fn Desk.stops(self) -> List<Place> { @telegram.places() }

// Moves the cursor, unless it can't go there.
pub fn Desk.move_to(edit self, place: Place) {
  if @stops().has(place) { @cursor = place }
}

pub fn Desk.step(edit self, direction: Direction) {
  stops = @stops()
  at = stops.find(@cursor) else panic("the cursor is on one of its stops")
  if stops.get(if direction is :back { at - 1 } else { at + 1 }) is some(place) { @cursor = place }
}

// Goes to the start or the end of the message, or of the definition that the cursor is in.
pub fn Desk.jump(edit self, direction: Direction) {
  stops = @stops().filter(place => place.line == @cursor.line)
  @cursor = if direction is :back { stops[0] } else { stops[stops.size - 1] }
}

// Goes from the message to the codebook, or back.
pub fn Desk.switch_section(edit self) {
  line = if @cursor.line is :message { @telegram.lines().get(1) else return } else { :message }
  @move_to(Place { line, start: 0 })
}
