// The changes that the player makes to the telegram.
part of desk

// Replaces the ticked occurrences.
fn Desk.confirm(edit self) {
  // It's never refused, so the panic below can't happen.
  claim Telegram.encode never failed
  claim if (old @mode) is :choosing(choice) and not choice.move().places.is_empty() {
    is_encoded(old @telegram, @telegram, choice.move())
      and price(@telegram) == price(old @telegram) - move_saving(old @telegram, choice.move())
  } else {
    identical(@telegram, old @telegram)
  }

  :choosing(choice) = @mode else return
  move = choice.move()
  if move.places.is_empty() {
    @notice = :nothing_ticked
    return
  }

  // The cursor lands on a new code tile, which those before it in its line have pulled leftward.
  landing = if choice.is_ticked(@cursor) { @cursor } else { move.places[0] }
  earlier = move.places.count(place => place.line == landing.line and place.start < landing.start)
  @remember()
  @telegram.encode(move) catch _ { panic("ticked places are occurrences that don't overlap") }
  @cursor = Place { line: landing.line, start: landing.start - earlier * (move.run.size - 1) }
}

// Puts its definition in place of the code tile at the cursor.
fn Desk.spell_out(edit self) {
  claim if (old self).tile() is :code(code) {
    is_spliced(old @telegram, @telegram, old @cursor, 1, (old @telegram).entries[code.number].tiles)
  } else {
    identical(@telegram, old @telegram)
  }

  :code(code) = @tile() else {
    @notice = :no_code_to_open
    return
  }

  @remember()
  @telegram.spell_out(code.number, @cursor)
}

// The code that the player is looking at. In the message that's the cursor's tile. In the codebook
// it's the entry that the cursor is in, even if it's on another code's tile.
pub fn Desk.code_in_focus(self) -> Size? {
  if @cursor.line is :entry(number) { return number }
  if @tile() is :code(code) { code.number } else { none }
}

fn Desk.strike(edit self) {
  claim if (old self).code_in_focus() is some(number) {
    is_struck(old @telegram, @telegram, number)
      and price(@telegram) == price(old @telegram) + code_worth(old @telegram, number)
  } else {
    identical(@telegram, old @telegram)
  }

  number = @code_in_focus() else {
    @notice = :no_code_to_strike
    return
  }

  // The cursor lands where the code is spelled out, which its earlier tiles have pushed rightward.
  growth = @telegram.entries[number].tiles.size - 1
  start = if @cursor.line is :message {
    @cursor.start + growth * @telegram.message[..@cursor.start].count(tile => tile.is_code(number))
  } else {
    @telegram.message.find_where(tile => tile.is_code(number)) else 0
  }

  @remember()
  @telegram.strike(number)
  @cursor = Place { line: :message, start }
  @notice = :struck(number)
}

// Strikes out every code.
fn Desk.wipe(edit self) {
  claim @telegram.entries.is_empty()

  if @telegram.entries.is_empty() { return }

  @remember()
  @telegram = Telegram(@telegram.original)
  @cursor = first_tile
  @notice = :wiped
}

// The stretch at the cursor, if it can be made.
spec fn stretch_on_offer(desk: Desk, side: Side) -> Stretch? {
  row = desk.telegram.tiles(desk.cursor.line)
  :code(code) = row[desk.cursor.start] else return none
  neighbor = try row.get(desk.cursor.start + if side is :left { -1 } else { 1 })
  stretch = Stretch { code, side, neighbor }
  if can_stretch(desk.telegram, stretch) { stretch } else { none }
}

// Stretches the code at the cursor over the tile on this side of it.
fn Desk.stretch(edit self, side: Side) {
  claim if stretch_on_offer(old self, side) is some(stretch) {
    is_stretched(old @telegram, @telegram, stretch)
      and price(@telegram) <= price(old @telegram)
      and @notice == :stretched(
        @telegram.entries[stretch.code.number].code,
        price(old @telegram) - price(@telegram),
      )
  } else {
    identical(self, Desk { ..old self, notice: @notice })
  }

  claim if stretch_on_offer(old self, side) is not none {
    @past.last() is some(earlier)
      and is_snapshot_of(earlier, old self)
      and identical(@past[..@past.size - 1], (old @past)[..])
  }

  :code(code) = @tile() else {
    @notice = :no_code_to_stretch
    return
  }

  row = @telegram.tiles(@cursor.line)
  neighbor = beside(row, @cursor.start, side) else {
    @notice = :no_neighbor(code.number, side)
    return
  }

  stretch = Stretch { code, side, neighbor }
  if @telegram.obstacle(stretch) is some(obstacle) {
    @notice = :stretch_refused(stretch, obstacle)
    return
  }

  // The cursor's tile is pulled leftward by each neighbor that goes from before it.
  earlier = row[..@cursor.start].count(tile => tile.is_code(code.number))
  start = @cursor.start - earlier - if side is :left { 1 } else { 0 }
  @remember()
  saving = @telegram.stretch(stretch)
  @cursor = Place { line: @cursor.line, start }
  @notice = :stretched(@telegram.entries[code.number].code, saving)
}

// One undo after a stretch brings back the telegram, the cursor and the earlier history, and one
// redo the stretch.
pub fn stretch_is_one_step(before: Desk, side: Side) -> ProofOnly<Bool> {
  claim result

  var desk = copy before
  desk.stretch(side)
  after = copy desk
  desk.undo()
  undone = copy desk
  desk.redo()
  proof_only(
    if stretch_on_offer(before, side) is not none {
      identical(undone.telegram, before.telegram)
        and undone.cursor == before.cursor
        and identical(undone.past, before.past)
        and identical(desk.telegram, after.telegram)
        and desk.cursor == after.cursor
    }
  )
}
