// What the postmistress thinks of the player's codebook. She goes by the words that a code stands
// for, and not by its code word or by how it's nested.
import ./telegram { Telegram, price }

pub data Opinion {
  kept: List<Size>,  // The codes to keep. All the others are to be struck out.
  lacking: Int,      // How many of her phrases have no code.
}

// Whether the code stands for one of her phrases, and no code with a lower number does.
pub spec fn deserves_keeping(mine: Telegram, hers: Telegram, number: Size) -> Bool {
  own = mine.entries.get(number) else return false
  (any _, entry in hers.entries { entry.code.words.value == own.code.words.value })
    and every other, entry in mine.entries {
      if entry.code.words.value == own.code.words.value { number <= other }
    }
}

// The highest code in the codebook that stands for these words. Codes for phrases of one length are
// listed in the order of their numbers.
pub fn code_for_phrase(telegram: Telegram, words: [Text]) -> Size? {
  telegram.entries.keys().filter(number => telegram.entries[number].code.words.value == words).min()
}

pub fn is_kept(mine: Telegram, hers: Telegram, number: Size) -> Bool {
  require mine.entries.has(number)
  claim result == deserves_keeping(mine, hers, number)

  words = mine.entries[number].code.words.value
  code_for_phrase(hers, words) is not none and code_for_phrase(mine, words) == number
}

// She has nothing to teach a player who's down to her price.
pub fn has_reached(mine: Telegram, hers: Telegram) -> Bool {
  claim result == (price(mine) <= price(hers))

  mine.bill() <= hers.bill()
}

pub fn Opinion.new(mine: Telegram, hers: Telegram) -> Opinion {
  claim every number: Size {
    result.kept.has(number) == deserves_keeping(mine, hers, number)
  }

  kept = mine.entries.keys().filter(number => is_kept(mine, hers, number))

  // She may have two codes for one phrase, but it only counts once.
  phrases = hers.entries.keys().count(number => is_kept(hers, hers, number))
  Opinion { kept, lacking: phrases - kept.size }
}
