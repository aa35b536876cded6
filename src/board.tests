import colors { ColorSupport }
import ./desk { Action }
import ./helpers { Step, Steps, Ticks, code_everywhere, plain, run_of, take_step }
import ./screens { Look, as_shown, looks_on }

// A code in every ink, and then words that overlap themselves, which the steps may code too.
fn colorful(steps: [Step]) -> Telegram {
  pairs = List.filled_by(styles.inks.size, number => "c{number} d{number}")
  var telegram = plain(pairs.join(" ") + " a b a b a b a b a a a a b a b a b")
  for pair in pairs { code_everywhere(edit telegram, run_of(pair)) }
  for step in steps { take_step(edit telegram, step) }
  telegram
}

// The desk after each key, as a run is selected and its places are ticked.
fn desks_while_coding(telegram: Telegram, start: u8, size: u8, ticks: [Bool]) -> List<Desk> {
  places = telegram.places()
  forward: Action = :move_cursor(:step(:forward))
  var actions: List<Action> = [
    :move_cursor(:move_to(places[start % places.size])),
    :start_selection,
  ]
  actions.grow_by(1 + size % 4, forward)
  actions.push(:finish_selection)
  for is_toggled in ticks {
    actions.push(if is_toggled { :toggle } else { forward })
  }

  var desk = Desk(telegram), desks = List<Desk>()
  for action in actions {
    desk.apply(action)
    desks.push(desk)
  }

  desks
}

// What a tile is to the player. The first case that fits counts.
type Role =
  | cursor   // The cursor's tile, the run that's being selected, or the cursor's place.
  | ticked   // Enter would replace it.
  | offered  // It's in another occurrence of the run, which overlaps no ticked one.
  | code
  | word

fn is_within(tile: Place, places: [Place], size: Size) -> Bool {
  places.any(place => place.line == tile.line and 0 <= tile.start - place.start < size)
}

fn role_of(tile: Place, desk: Desk) -> Role {
  if desk.selection() is some((first, run)) {
    if is_within(tile, [first], run.size) { return :cursor }
    if is_within(tile, desk.telegram.occurrences(run), run.size) { return :offered }
  } else if desk.mode is :choosing(choice) {
    free = choice.candidates.filter(place => not choice.is_blocked(place))
    if is_within(tile, [desk.cursor], choice.run.size) { return :cursor }
    if is_within(tile, choice.move().places, choice.run.size) { return :ticked }
    if is_within(tile, free, choice.run.size) { return :offered }
  } else if tile == desk.cursor {
    return :cursor
  }

  if desk.telegram.tiles(tile.line)[tile.start] is :code(_) { :code } else { :word }
}

// Every tile as the terminal shows it. The code words in the margin count as codes.
fn seen(desk: Desk, palette: ColorSupport) -> List<(Role, Look)> {
  var frame = Frame.new((80, 40))
  draw(edit frame, desk)
  looks = looks_on(as_shown(frame, palette))
  (names, rest) = (looks.filter(look => look.is_name), looks.filter(look => not look.is_name))
  places = desk.telegram.places()
  expect rest.size == places.size and names.size == desk.telegram.entries.size
  List.filled_by(rest.size, at => (role_of(places[at], desk), rest[at]))
    + names.map(name => (Role.code, name))
}

fn is_gray(color: Color) -> Bool { color is :white | :numbered(231..=255) }

test "the cursor has a background of its own, and only plain words are gray" (
  steps: Steps,
  start: u8,
  size: u8,
  ticks: Ticks,
) {
  set_time_limit(120s)
  for desk in desks_while_coding(colorful(steps), start, size, ticks) {
    for palette in [ColorSupport.ansi16, :ansi256, :true_color] {
      shown = seen(desk, palette)
      lit = shown.filter(((role, _)) => role is :cursor).map(((_, look)) => look.background())
      for (role, look) in shown {
        expect lit.has(look.background()) == (role is :cursor)
        expect is_gray(look.background()) == (role is :word)
      }
    }

    for (role, look) in seen(desk, :no_color) { expect look.style.reverse == (role is :cursor) }
  }
}

test "outside the cursor's place, no tile that Enter would replace looks like one it would leave" (
  steps: Steps,
  start: u8,
  size: u8,
  ticks: Ticks,
) {
  set_time_limit(120s)
  for desk in desks_while_coding(colorful(steps), start, size, ticks) {
    for palette in [ColorSupport.no_color, :ansi16, :ansi256, :true_color] {
      shown = seen(desk, palette)
      replaced = shown.filter(((role, _)) => role is :ticked).map(((_, look)) => look)
      for (role, look) in shown {
        expect look.style.underline == (role is :ticked)
        if role is :ticked { continue }
        expect replaced.all(other => other.style != look.style)
        if palette is not :no_color {
          expect replaced.all(other => other.background() != look.background())
        }
      }
    }
  }
}
