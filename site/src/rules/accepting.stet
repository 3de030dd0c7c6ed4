// Accepting a piece, changing its promise, and reordering the queue.
import time { YearMonth }
import ./pieces { Acceptance, Piece, PieceId }
import ./register { Register }

// A promise takes its pages ahead of any other for the same month, which is how it can threaten
// them. Without one, a piece joins the back of the queue, or keeps its place if it has one. It
// keeps any pin.
pub fn acceptance_for(queue: [Piece], id: PieceId, promised_by: YearMonth?) -> Acceptance {
  pin = queue.first_where(piece => piece.id == id)?.pin()
  waiting: read Piece? = queue.first_where(piece => piece.id == id and piece.promised_by() is none)
  if promised_by is none and waiting is some(piece) {
    return Acceptance { rank: piece.rank(), pin }
  }

  ranks = queue.map(piece => piece.rank())
  rank = if promised_by is none { (ranks.max() else 0) + 1 } else { (ranks.min() else 0) - 1 }
  Acceptance { rank, promised_by, pin }
}

// This also changes the promise for a piece that's already accepted.
pub fn accept(edit register: Register, id: PieceId, promised_by: YearMonth?) {
  acceptance = acceptance_for(register.backlog(), id, promised_by)
  register.set_status(id, :accepted(acceptance))
}

// Puts pieces that have no promised date in a new order.
pub fn reorder(edit register: Register, order: [PieceId]) {
  for piece in register.backlog() {
    if piece.promised_by() is none and order.find(piece.id) is some(rank) {
      register.set_status(piece.id, :accepted(Acceptance { rank, pin: piece.pin() }))
    }
  }
}
