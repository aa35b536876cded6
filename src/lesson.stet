// How the postmistress leads the player from any codebook to her own. She keeps no plan, and works
// each step out from the telegram alone, so the player may wander off at any time.
//
// She strikes out the codes that she wouldn't keep, then opens the tiles that cut across her own,
// and then codes what's left, shortest phrase first. No stage makes work for an earlier one.
import ./advice { Advice, follow, is_true_quote }
import ./opinion { code_for_phrase, deserves_keeping, has_reached, is_kept }
import ./telegram { Line, Move, Place, Telegram, price }
import ./tiles { Tile }

// `steps_left` counts this step too.
pub data Lesson { step: Advice, steps_left: Int }

// A part of a line. It's counted in words, so it means the same however the line is coded.
data Span { start: Size, end: Size }

fn tile_spans(row: [Tile], from: Size = 0) -> List<Span> {
  var spans = List<Span>(), start = from
  for tile in row {
    end = start + if tile is :code(code) { code.words.value.size } else { 1 }
    spans.push(Span { start, end })
    start = end
  }

  spans
}

// If she has two codes for a phrase, she only teaches the higher, which can only lower the bill.
fn definition(hers: Telegram, words: [Text]) -> List<Tile> {
  number = code_for_phrase(hers, words) else panic("only her own phrases are looked up")
  hers.entries[number].tiles
}

// The spans of the code tiles in one of her rows, and of the codes inside those, at any depth.
fn code_spans(hers: Telegram, row: [Tile], from: Size = 0) -> List<Span> {
  var spans = List<Span>()
  for at, span in tile_spans(row, from) {
    :code(code) = row[at] else continue
    spans.push(span)
    spans.append(code_spans(hers, definition(hers, code.words.value), span.start))
  }

  spans
}

// Where she has codes in the message, or in the phrase of a code that she'd keep.
fn wanted_spans(mine: Telegram, hers: Telegram, line: Line) -> List<Span> {
  match line {
    :message => code_spans(hers, hers.message)
    :entry(number) => code_spans(hers, definition(hers, mine.entries[number].code.words.value))
  }
}

// The highest code that she wouldn't keep.
fn rejected_code(mine: Telegram, hers: Telegram) -> Size? {
  for line in mine.lines() {
    if line is :entry(number) and not is_kept(mine, hers, number) { return number }
  }

  none
}

// A code tile that's somewhere that she has no code. Definitions come before the message, since
// opening a tile there would copy their faults into it.
fn tile_to_open(mine: Telegram, hers: Telegram) -> (Size, Place)? {
  for line in reverse mine.lines() {
    (row, wanted) = (mine.tiles(line), wanted_spans(mine, hers, line))
    spans = tile_spans(row)
    for start, tile in row {
      if tile is :code(code) and not wanted.has(spans[start]) {
        return (code.number, Place { line, start })
      }
    }
  }

  none
}

// A run of the player's tiles where she has one code.
data Gap { place: Place, run: List<Tile>, word_count: Int }

fn gaps(mine: Telegram, hers: Telegram) -> List<Gap> {
  var found = List<Gap>()
  for line in mine.lines() {
    row = mine.tiles(line)
    spans = tile_spans(row)
    for wanted in wanted_spans(mine, hers, line) {
      start = spans.find_where(span => span.start == wanted.start) else continue
      last = spans.find_where(span => span.end == wanted.end) else continue
      if start < last {
        word_count = wanted.end - wanted.start
        found.push(Gap { place: Place { line, start }, run: row[start..last + 1], word_count })
      }
    }
  }

  found
}

// Once the shorter phrases are coded, every gap for a phrase holds just her definition of it, and
// so does the player's entry if there is one. So one move fills them all, and makes no second code.
fn move_to_make(mine: Telegram, hers: Telegram) -> Move {
  all = gaps(mine, hers)
  shortest = all.min_by(gap => gap.word_count) else panic("with no gaps, the bill is hers or less")
  Move {
    run: shortest.run,
    places: all.filter(gap => gap.run == shortest.run).map(gap => gap.place),
  }
}

fn next_step(mine: Telegram, hers: Telegram) -> Advice {
  claim is_true_quote(mine, result)
  claim if result.change is :strike(number) { not deserves_keeping(mine, hers, number) }

  if rejected_code(mine, hers) is some(number) {
    return Advice { change: :strike(number), saving: -mine.worth(number) }
  }

  if tile_to_open(mine, hers) is some((number, place)) {
    return Advice { change: :spell_out(number, place), saving: 1 - mine.entries[number].tiles.size }
  }

  move = move_to_make(mine, hers)
  if mine.refusal(move) is some(refusal) { panic("her move was refused: {refusal}") }
  Advice { change: :encode(move), saving: mine.saving(move) }
}

fn after_step(take mine: Telegram, hers: Telegram) -> Telegram {
  step = next_step(mine, hers)
  follow(edit mine, step)
  mine
}

// Whether her steps first bring the bill to her price or less after just this many.
spec fn arrives_in(mine: Telegram, hers: Telegram, count: Int) -> Bool {
  decreases count

  if count <= 0 { return count == 0 and price(mine) <= price(hers) }
  price(mine) > price(hers) and arrives_in(after_step(mine, hers), hers, count - 1)
}

// She counts the steps by taking them all on a copy.
fn steps_to_her_price(mine: Telegram, hers: Telegram) -> Int {
  claim arrives_in(mine, hers, result)

  var trial = copy mine, count = 0
  while not has_reached(trial, hers) {
    invariant every total: Int {
      if total >= count {
        arrives_in(mine, hers, total) == arrives_in(trial, hers, total - count)
      }
    }

    trial = after_step(trial, hers)
    count += 1
  }

  count
}

// Her next step, or none if she has nothing to teach.
pub fn next(mine: Telegram, hers: Telegram) -> Lesson? {
  require mine.original == hers.original
  claim (result is none) == has_reached(mine, hers)
  claim if result is some(given) { is_true_quote(mine, given.step) }
  claim if result is some(given) { given.step == next_step(mine, hers) }
  claim arrives_in(mine, hers, result?.steps_left else 0)
  claim if result is some(given) and given.step.change is :strike(number) {
    not deserves_keeping(mine, hers, number)
  }

  if has_reached(mine, hers) { return none }
  Lesson { step: next_step(mine, hers), steps_left: steps_to_her_price(mine, hers) }
}

// Only one count is right for a telegram. So when she's asked again after a step, she says one
// fewer.
pub proof fn only_one_count_is_right(mine: Telegram, hers: Telegram, count: Int, other: Int) {
  claim if arrives_in(mine, hers, count) and arrives_in(mine, hers, other) { count == other }
  decreases count

  if count > 0 and other > 0 and price(mine) > price(hers) {
    only_one_count_is_right(after_step(mine, hers), hers, count - 1, other - 1)
  }
}
