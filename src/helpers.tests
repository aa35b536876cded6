// Ways to write telegrams down in tests.
import ./telegram { Place, Telegram }
import ./tiles { Tile }

pub fn plain(text: Str) -> Telegram { Telegram(text.words().map(word => "{word}")) }

pub fn run_of(text: Str) -> List<Tile> { plain(text).message }

pub fn in_message(start: Size) -> Place { Place { line: :message, start } }

pub fn in_entry(number: Size, start: Size) -> Place { Place { line: :entry(number), start } }

// Returns the message and then the codebook, as in "ACORN x ACORN; ACORN = a b".
pub fn written(telegram: Telegram) -> Text {
  lines = telegram.lines().map(line => {
    labels = telegram.tiles(line).map(tile => tile.label()).join(" ")
    if line is :entry(number) { "{tiles.code_word(number)} = {labels}" } else { labels }
  })

  lines.join("; ")
}
