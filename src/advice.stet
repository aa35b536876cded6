// One change to a telegram that somebody recommends, and what it's said to save.
import ./telegram { Move, Place, Telegram, code_worth, is_legal, move_saving, price }

pub type Advice = encode(Move) | strike(Size) | spell_out(Size, Place)

// The saving is negative for a change that costs money.
pub data Hint { advice: Advice, saving: Int }

// Whether the change can be made, and would save just what the hint says.
pub spec fn is_true_quote(telegram: Telegram, hint: Hint) -> Bool {
  match hint.advice {
    :encode(move) => is_legal(telegram, move) and hint.saving == move_saving(telegram, move)
    :strike(number) => telegram.entries.has(number) and hint.saving == -code_worth(telegram, number)
    :spell_out(number, place) => telegram.has_tile(place)
      and telegram.tiles(place.line)[place.start].is_code(number)
      and telegram.entries.has(number)
      and hint.saving == 1 - telegram.entries[number].tiles.size
  }
}

pub fn follow(edit telegram: Telegram, hint: Hint) {
  proved require is_true_quote(telegram, hint)
  claim Telegram.encode never failed
  claim price(telegram) == price(old telegram) - hint.saving
  claim telegram.original == (old telegram).original

  match hint.advice {
    :encode(move) => telegram.encode(move) catch _ { panic("a hint's move is legal") }
    :strike(number) => telegram.strike(number)
    :spell_out(number, place) => telegram.spell_out(number, place)
  }
}
