import ./helpers { in_entry, in_message, plain, run_of }
import ./telegram { Move }

fn sample() -> Telegram {
  var telegram = plain("the vicar has sat on my hat STOP the vicar has eaten my christmas pudding")
  run = run_of("the vicar has")
  telegram.encode(Move { run, places: telegram.occurrences(run) })
  telegram
}

test "every tile is laid out once, in order, and within the screen if it can be" (
  columns: u8,
  height: u8,
) {
  var places = List<Place>()
  for row in rows(sample(), columns, height) {
    :tiles(cells) = row else continue
    for at, cell in cells {
      places.push(cell.place)
      if at > 0 {
        expect cell.column == cells[at - 1].column + cells[at - 1].width
      }

      if at > 0 { expect cell.column + cell.width <= columns }
    }
  }

  expect places == sample().places()
}

test "up and down go to the nearest tile, past blank rows and headings" {
  laid = rows(sample(), 40, 24)
  expect neighbor(laid, in_message(0), :back) is none
  expect neighbor(laid, in_message(0), :forward) == in_message(7)
  expect neighbor(laid, in_message(9), :forward) == in_entry(0, 0)
  expect neighbor(laid, in_entry(0, 0), :forward) is none
}
