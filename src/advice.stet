// A change to a telegram and what it's said to save, from the clerk's hint or the postmistress's
// step.
import ./telegram { Move, Place, Telegram, code_worth, is_legal, move_saving, price }

pub type Change = encode(Move) | strike(Size) | spell_out(Size, Place)

// The saving is negative for a change that costs money.
pub data Advice { change: Change, saving: Int }

// Whether the change can be made, and would save just what the advice says.
pub spec fn is_true_quote(telegram: Telegram, advice: Advice) -> Bool {
  match advice.change {
    :encode(move) => is_legal(telegram, move) and advice.saving == move_saving(telegram, move)
    :strike(number) =>
      telegram.entries.has(number) and advice.saving == -code_worth(telegram, number)
    :spell_out(number, place) => telegram.has_tile(place)
      and telegram.tiles(place.line)[place.start].is_code(number)
      and telegram.entries.has(number)
      and advice.saving == 1 - telegram.entries[number].tiles.size
  }
}

pub fn follow(edit telegram: Telegram, advice: Advice) {
  proved require is_true_quote(telegram, advice)
  claim Telegram.encode never failed
  claim price(telegram) == price(old telegram) - advice.saving
  claim telegram.original == (old telegram).original

  match advice.change {
    :encode(move) => telegram.encode(move) catch _ { panic("a move that's advised is legal") }
    :strike(number) => telegram.strike(number)
    :spell_out(number, place) => telegram.spell_out(number, place)
  }
}
