// Ways to write telegrams and notices down in tests, and to make random changes.
import ./desk { Desk }
import ./telegram { Move, Place, Side, Stretch, Telegram, beside, is_clear_of }
import ./tiles { Tile }
import ./wording

pub fn plain(text: Str) -> Telegram { Telegram(text.words().map(word => "{word}")) }

pub fn run_of(text: Str) -> List<Tile> { plain(text).message }

pub fn in_message(start: Size) -> Place { Place { line: :message, start } }

pub fn in_entry(number: Size, start: Size) -> Place { Place { line: :entry(number), start } }

// Returns the message and then the codebook, as in "ACORN x ACORN; ACORN = a b".
pub fn written(telegram: Telegram) -> Text {
  lines = telegram.lines().map(line => {
    labels = telegram.tiles(line).map(tile => tile.label()).join(" ")
    if line is :entry(number) { "{tiles.code_word(number)} = {labels}" } else { labels }
  })

  lines.join("; ")
}

// Adds the bill up from the labels alone.
pub fn counted_bill(telegram: Telegram) -> Int {
  written(telegram).replace(" =", "").words().count()
}

// The words of the desk's notice, which are empty if it has none.
pub fn notice_on(desk: Desk) -> Text {
  notice = desk.notice else return ""
  wording.describe(notice, desk.telegram)
}

// Something that a player might do, wisely or not. The numbers choose among whatever the telegram
// has at that point, and the bits of `skipped` say which occurrences are left unticked.
pub type Step =
  | encode(line: u8, start: u8, size: u8, skipped: u8)
  | spell_out(line: u8, start: u8)
  | strike(line: u8)
  | stretch(use: u8, Side)

pub fn take_step(edit telegram: Telegram, step: Step) {
  lines = telegram.lines()
  match step {
    :encode(line, start, size, skipped) => {
      rest = telegram.tiles(lines[line % lines.size]).last_items(2 + start % 16)
      run = copy rest.first_items(2 + size % 3)
      var places = List<Place>()
      for at, place in telegram.occurrences(run) {
        is_clear = places.all(earlier => is_clear_of(earlier, place, run.size))
        if is_clear and (skipped >> (at % 8)) % 2 == 0 { places.push(place) }
      }

      move = Move { run, places }
      if run.size < 2 {
        expect telegram.encode(move) fails :too_short  // The whole message has become one tile.
      } else if places.is_empty() {
        expect telegram.encode(move) fails :no_places
      } else {
        telegram.encode(move)
      }
    }
    :spell_out(line, start) => {
      chosen = lines[line % lines.size]
      place = Place { line: chosen, start: start % telegram.tiles(chosen).size }
      if telegram.tiles(chosen)[place.start] is :code(code) {
        telegram.spell_out(code.number, place)
      }
    }
    :strike(line) => if lines[line % lines.size] is :entry(number) { telegram.strike(number) }
    :stretch(use, side) => {
      uses = code_places(telegram)
      if uses.is_empty() { return }

      stretch = stretch_at(telegram, uses[use % uses.size], side) else return
      if telegram.obstacle(stretch) is none { _ = telegram.stretch(stretch) }
    }
  }
}

pub fn code_places(telegram: Telegram) -> List<Place> {
  telegram.places().filter(place => telegram.tiles(place.line)[place.start] is :code(_))
}

// The stretch of the code tile at this place, if it has a tile on that side.
pub fn stretch_at(telegram: Telegram, place: Place, side: Side) -> Stretch? {
  row = telegram.tiles(place.line)
  :code(code) = row[place.start] else panic("that isn't a code tile")
  Stretch { code, side, neighbor: try beside(row, place.start, side) }
}

pub type Steps = List<Step> where it.size <= 12

// A message of few words, so that two codebooks for it often share phrases, after these steps.
pub fn played(steps: [Step]) -> Telegram {
  var telegram = plain("a b a b a a a b a b b a b a b a a a b a b a b a a")
  for step in steps { take_step(edit telegram, step) }
  telegram
}

pub fn code_everywhere(edit telegram: Telegram, run: [Tile]) {
  telegram.encode(Move { run, places: telegram.occurrences(run) })
}

// Whether to tick or untick the place at the cursor, or else go on to the next.
pub type Ticks = List<Bool> where it.size <= 12
