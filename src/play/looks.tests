// How the tiles look on a terminal with 16 colors or none.
import colors { ColorSupport }
import ../screens { Look, as_shown, has_paired_brackets, looks_on, standing_out }
import ./game { Game, by_hand, home, right, start_of_stutter, stuttering_seed }

// These keys go on to the place in the middle of the first stutter, which overlaps two ticked ones.
const between_ticks = start_of_stutter + " " + right

fn Game.looks_after(edit self, keys: Str, palette: ColorSupport) -> List<Look> {
  looks_on(as_shown(@press(keys), palette))
}

test "with 16 colors, a run that's being selected stands out, as does one of the ticked places" {
  var game = Game()
  expect standing_out(game.looks_after(right.repeat(3) + " " + right.repeat(2), :ansi16))
    == "the new curate"
  expect standing_out(game.looks_after(" ", :ansi16)) == "the new curate"
  expect game.screen_after("").contains("3 of 3 ticked.")
}

test "with 16 colors, the cursor stands out on every tile, and no code looks like a word" {
  var game = Game()
  game.press(by_hand + home)
  telegram = game.telegram()
  for place in telegram.places() {
    looks = game.looks_after("", :ansi16)
    expect standing_out(looks) == telegram.tiles(place.line)[place.start].label()
    sorts = looks
      .filter(look => not look.style.reverse)
      .group_by(look => look.label is "ACORN" | "BADGER" | "COMET")
    papers = sorts[false].map(word => word.background())
    expect not sorts[true].any(code => papers.has(code.background()))
    game.press(right)
  }
}

test "without color, the ticked places that overlap the cursor's still look ticked" {
  var game = Game(seed: stuttering_seed)
  looks = game.looks_after(between_ticks, :no_color)
  words = looks.map(look => look.label)
  expect words[..11].join(" ") == "dearest STOP do come do come do come do come STOP"
  expect words.last_items(5).join(" ") == "do come STOP love auntie"
  for at in [2, 3, 8, 9] {
    expect looks.last_items(5).all(left_alone => left_alone.style != looks[at].style)
  }

  expect has_paired_brackets(game.screen_after(""))
  expect game.bill_after("\r") == 41 and game.telegram().use_count(0) == 4
}

test "without color, places that overlap the cursor's look like plain words once it's ticked" {
  var game = Game(seed: stuttering_seed)
  looks = game.looks_after(between_ticks + " ", :no_color)
  for at in [2, 3, 8, 9] { expect looks[at].style == looks[0].style }
  expect game.bill_after("\r") == 44 and game.telegram().use_count(0) == 3
}
