// What would happen if some pieces were pinned to an issue, or unpinned.
import time { YearMonth }
import ./forecast { Shift, threats_among }
import ./outlook { Outlook }
import ./pieces { Piece, PieceId }
import ./pins { pin_for }

// One way to pin some pieces, where no `month` means no pin. It supposes that they have permission.
pub data PinChoice {
  key month: YearMonth?,
  // Where each of those pieces would go, and which others would move.
  own: List<Shift>,
  shifts: List<Shift>,
  // The further promises that would be lost while some of those pieces still lack permission.
  threats_meanwhile: List<Shift> = [],
  // And those that would be lost if the promised and pinned translations got theirs.
  threats_if_permitted: List<Shift> = [],
}

pub fn PinChoice.blocked(self) -> List<Shift> { @own.filter(shift => shift.to is :blocked(_)) }

pub fn PinChoice.own_promises_broken(self) -> List<Shift> {
  @own.filter(shift => shift.to.threatens(shift.piece.promised_by()))
}

pub fn PinChoice.threats(self) -> List<Shift> {
  @shifts.filter(shift => shift.breaks_promise()) + @threats_meanwhile + @threats_if_permitted
}

// Every promise that the editor is warned of.
pub fn PinChoice.warnings(self) -> List<Shift> { @own_promises_broken() + @threats() }

fn if_pinned(now: Outlook, ids: [PieceId], month: YearMonth?) -> Outlook {
  now.with_backlog(now.queue.map(piece => {
    at = ids.find(piece.id) else return piece
    piece.with_pin(pin_for(now.queue, piece.id, at, month))
  }))
}

fn if_permitted(now: Outlook, ids: [PieceId]) -> Outlook {
  if not now.queue.any(piece => piece.lacks_permission() and ids.has(piece.id)) { return now }
  now.with_backlog(now.queue.map(piece => if ids.has(piece.id) {
    Piece { ..piece, translation: none }
  } else {
    piece
  }))
}

fn PinChoice.not_named(self, pieces: [Piece]) -> List<Piece> {
  named = @warnings().map(shift => shift.piece.id)
  pieces.filter(piece => not named.has(piece.id))
}

// Judges a choice as things stand `now`, and again with the missing permissions, as `permitted`.
fn judge(now: Outlook, permitted: Outlook, pieces: [Piece], month: YearMonth?) -> PinChoice {
  ids = pieces.map(piece => piece.id)
  saved = if_pinned(now, ids, month)
  first = if_permitted(saved, ids)
  second = if_permitted(if_pinned(permitted, ids, month), ids)
  others = now.queue.filter(other => not ids.has(other.id))

  var choice = PinChoice {
    month,
    own: pieces.map(piece => Shift { piece, from: now.prospect(piece), to: first.prospect(piece) }),
    shifts: others
      .filter(other => now.prospect(other).slot() != first.prospect(other).slot())
      .map(other => Shift { piece: other, from: now.prospect(other), to: first.prospect(other) }),
  }

  // Pages that are only supposed to be taken can push one piece out and so leave room for another,
  // which in fact would lose its place.
  choice.threats_meanwhile = threats_among(choice.not_named(now.queue), now, saved)
  choice.threats_if_permitted = threats_among(choice.not_named(others), permitted, second)
    + threats_among(choice.not_named(pieces), first, second)
  choice
}

// The choice of no pin, and one for each planned issue.
pub fn pin_choices(now: Outlook, pieces: [Piece]) -> List<PinChoice> {
  permitted = now.supposing_permissions()
  [judge(now, permitted, pieces, none)]
    + now.projection.lineups.map(lineup => judge(now, permitted, pieces, lineup.issue.month))
}
