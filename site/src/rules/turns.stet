// The order in which the accepted pieces choose their issues.
import ./pieces { Piece }

// Pinned pieces choose first, beginning with the oldest pin, and then promised ones, beginning with
// the most urgent. The id settles a tie, since a forecast doesn't list the pieces in the register's
// order.
pub fn turn(piece: Piece) -> (Bool, Int, Int, Int, Int) {
  pin = piece.pin()
  (pin is none, pin?.order else 0, deadline(piece), piece.rank(), Int(piece.id))
}

// The same as `turn`, for proofs, which can't use a function that may panic.
pub spec fn turn_of(piece: Piece) -> (Bool, Int, Int, Int, Int) {
  rank = if piece.status is :accepted(acceptance) { acceptance.rank } else { 0 }
  (piece.pin() is none, piece.pin()?.order else 0, deadline(piece), rank, Int(piece.id))
}

pub spec fn is_in_turn(queue: [Piece]) -> Bool {
  every at in 1..queue.size { not (turn_of(queue[at]) < turn_of(queue[at - 1])) }
}

fn deadline(piece: Piece) -> Int {
  promised = piece.promised_by() else return Int.max_value()
  promised.year * 12 + promised.month
}
