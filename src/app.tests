import ./helpers { in_message }
import ./telegram { Place, Telegram }
import ./tiles { Tile }

fn App.go_to(edit self, place: Place) {
  @move_cursor(:move_to(place))
  expect @round().desk.cursor == place
}

// Selects `size` tiles at the first of the places, ticks just those places, and confirms.
fn App.code_at(edit self, places: [Place], size: Size) {
  @go_to(places[0])
  @act(:start_selection)
  @go_to(Place { ..places[0], start: places[0].start + size - 1 })
  @act(:finish_selection)
  :choosing(offered) = copy @round().desk.mode else panic("the run wasn't accepted")
  for place in offered.move().places + places {
    @go_to(place)
    @act(:toggle)
  }

  @act(:confirm)
}

// Where the code `number` stands in `tiles`, while only the codes in `made` are single tiles.
fn starts_of(number: Size, tiles: [Tile], made: Map<Size, Size>) -> List<Size> {
  var starts = List<Size>(), start: Size = 0
  for tile in tiles {
    if tile.is_code(number) { starts.push(start) }
    start += if tile is :code(code) and not made.has(code.number) {
      code.words.value.size
    } else {
      1
    }
  }

  starts
}

// Copies a codebook as a player could, longest phrase first.
fn App.copy_out(edit self, model: Telegram) {
  var made = Map<Size, Size>()  // From the model's numbers to the player's.
  for line in reverse model.lines() {
    :entry(number) = line else continue
    var places = starts_of(number, model.message, made).map(start => in_message(start))
    for outer, own in made {
      starts = starts_of(number, model.entries[outer].tiles, made)
      places.extend(starts.map(start => Place { line: :entry(own), start }))
    }

    made[number] = @round().desk.telegram.free_number()
    @code_at(places, model.entries[number].code.words.value.size)
  }
}

test "a player who copies the postmistress's codebook wins the round at her price" (
  seed: u32,
  level: u8,
) {
  set_time_limit(300s)
  index = level % 6
  var app = App { seed, rounds: [Round(seed, index)] }
  record = copy app.round().puzzle.record
  app.copy_out(record)
  app.send()
  expect app.round().best == record.bill() and app.wins() == 1
}
