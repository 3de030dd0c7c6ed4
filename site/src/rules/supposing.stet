// The outlook as it would be if something were done. Every forecast is put together from these.
import time { YearMonth }
import ./accepting { acceptance_for }
import ./fidelity { goes_by_the_same }
import ./outlook { Outlook }
import ./pieces { Piece, PieceId }
import ./pins { pin_for }

// A permission is supposed by projecting the translation as original work, so that no grantor or
// date has to be made up. The result is only for a forecast, and is never saved.
fn as_if_permitted(piece: Piece) -> Piece {
  claim Piece { ..result, translation: piece.translation } == piece
  claim not result.lacks_permission()

  Piece { ..piece, translation: none }
}

// Supposes that this piece is accepted, and has its permission. Otherwise a translation would seem
// to threaten nothing, right up to the day that the permission came.
pub fn if_accepted(now: Outlook, piece: Piece, promised_by: YearMonth?) -> Outlook {
  claim goes_by_the_same(result.projection, now.projection)

  // It has the rest of the backlog as it is, and this piece at its own length, with this promise
  // and any pin that it had.
  claim every other: Piece {
    other.id == piece.id or result.queue.count_of(other) == now.queue.count_of(other)
  }

  claim result.queue.count(it => it.id == piece.id) == 1
  claim every it in result.queue {
    if it.id == piece.id {
      (it.writer, it.genre, it.pages) == (piece.writer, piece.genre, piece.pages)
        and it.promised_by() == promised_by
        and it.pin() == now.queue.first_where(was => was.id == piece.id)?.pin()
    }
  }

  acceptance = acceptance_for(now.queue, piece.id, promised_by)
  accepted = as_if_permitted(Piece { ..piece, status: :accepted(acceptance) })
  now.with_backlog(now.queue.filter(other => other.id != piece.id) + [accepted])
}

// Supposes that these pieces are pinned, or unpinned if there's no month, and nothing else.
pub fn if_pinned(now: Outlook, ids: [PieceId], month: YearMonth?) -> Outlook {
  claim goes_by_the_same(result.projection, now.projection)
  claim every piece in result.queue {
    if ids.has(piece.id) { piece.pin()?.month == month } else { now.queue.has(piece) }
  }

  now.with_backlog(now.queue.map(piece => {
    at = ids.find(piece.id) else return piece
    piece.with_pin(pin_for(now.queue, piece.id, at, month))
  }))
}

// Supposes permission for these pieces, and for no other.
pub fn if_permitted(now: Outlook, ids: [PieceId]) -> Outlook {
  claim goes_by_the_same(result.projection, now.projection)
  claim every piece in result.queue {
    if ids.has(piece.id) { not piece.lacks_permission() } else { now.queue.has(piece) }
  }

  if not now.queue.any(piece => piece.lacks_permission() and ids.has(piece.id)) { return now }
  now.with_backlog(now.queue.map(piece => if ids.has(piece.id) {
    as_if_permitted(piece)
  } else {
    piece
  }))
}

// Supposes the permissions that the editor is counting on, which are those for the translations
// that she has promised or pinned. The screens call this "If the missing permissions come".
pub fn if_permissions_come(now: Outlook) -> Outlook {
  claim goes_by_the_same(result.projection, now.projection)

  // No promised or pinned piece is held for permission, and nothing else is supposed.
  claim every piece in result.queue {
    (piece.promised_by() is none and piece.pin() is none) or not piece.lacks_permission()
  }

  claim is_permutation(result.queue, now.queue.map(permitted_if_counted_on))

  now.with_backlog(now.queue.map(permitted_if_counted_on))
}

fn permitted_if_counted_on(piece: Piece) -> Piece {
  claim Piece { ..result, translation: piece.translation } == piece
  claim if piece.promised_by() is none and piece.pin() is none { result == piece }

  if piece.promised_by() is none and piece.pin() is none { piece } else { as_if_permitted(piece) }
}
