// The postmistress. She looks ahead: before each move, she tries several and imagines the clerk
// finishing from each. That often beats him, though it needn't find the lowest price that there is.
import ./clerk
import ./telegram { Move, Telegram }

// How many moves she considers at each turn. Composing a puzzle takes time in proportion.
const breadth = 8

// The moves that save most. Of those at the same places it keeps only the longest run, so that the
// beginnings of one phrase don't crowd out the others.
fn promising_moves(telegram: Telegram) -> List<Move> {
  var moves = List<Move>()
  for move in clerk.paying_moves(telegram).sorted_by(move => -telegram.saving(move)) {
    if moves.size < breadth and moves.all(kept => kept.places != move.places) { moves.push(move) }
  }

  moves
}

fn make_move(edit telegram: Telegram, move: Move) {
  claim telegram.original == (old telegram).original

  telegram.encode(move) catch _ { panic("the clerk's moves are legal") }
}

// The bill if she made this move and left the rest to the clerk.
fn prospect(telegram: Telegram, move: Move) -> Int {
  var trial = copy telegram
  make_move(edit trial, move)
  clerk.shorten(trial).bill()
}

pub fn shorten(telegram: Telegram) -> Telegram {
  claim result.original == telegram.original

  var current = copy telegram
  while promising_moves(current).min_by(move => prospect(current, move)) is some(move) {
    make_move(edit current, move)
  }

  clerk.shorten(current)
}
