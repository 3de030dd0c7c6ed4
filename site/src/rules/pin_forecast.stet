// What would happen if some pieces were pinned to an issue, or unpinned.
import time { YearMonth }
import ./forecast { Shift, newly_threatens, threats_among }
import ./outlook { Outlook }
import ./pieces { Piece, PieceId }
import ./supposing { if_permissions_come, if_permitted, if_pinned }

// One way to pin some pieces, where no `month` means no pin. It supposes that they have permission.
pub data PinChoice {
  key month: YearMonth?,
  // Where each of those pieces would go, and which others would move.
  own: List<Shift>,
  shifts: List<Shift>,
  // The further promises that would be lost while some of those pieces still lack permission.
  threats_meanwhile: List<Shift> = [],
  // And those that would be lost if the promised and pinned translations got theirs.
  threats_if_permitted: List<Shift> = [],
}

pub fn PinChoice.blocked(self) -> List<Shift> { @own.filter(shift => shift.to is :blocked(_)) }

pub fn PinChoice.own_promises_broken(self) -> List<Shift> {
  @own.filter(shift => shift.to.threatens(shift.piece.promised_by()))
}

pub fn PinChoice.threats(self) -> List<Shift> {
  @shifts.filter(shift => shift.breaks_promise()) + @threats_meanwhile + @threats_if_permitted
}

// Every promise that the editor is warned of.
pub fn PinChoice.warnings(self) -> List<Shift> {
  claim every id: PieceId {
    @warns_of(id) == any shift in result { shift.piece.id == id }
  }

  @own_promises_broken() + @threats()
}

spec fn PinChoice.warns_of(self, id: PieceId) -> Bool {
  (any it in @own {
    it.piece.id == id and it.to.threatens(it.piece.promised_by())
  })
    or (any it in @shifts { it.piece.id == id and it.breaks_promise() })
    or (any it in @threats_meanwhile { it.piece.id == id })
    or (any it in @threats_if_permitted { it.piece.id == id })
}

fn PinChoice.not_named(self, pieces: [Piece]) -> List<Piece> {
  claim every piece in pieces { result.has(piece) or @warns_of(piece.id) }

  named = @warnings().map(shift => shift.piece.id)
  pieces.filter(piece => not named.has(piece.id))
}

// Judges a choice as things stand `now`, and again with the missing permissions, as `permitted`.
fn judge(now: Outlook, permitted: Outlook, pieces: [Piece], month: YearMonth?) -> PinChoice {
  claim result.month == month

  // No promise is newly threatened by saving the choice without a warning.
  spec really = if_pinned(now, pieces.map(piece => piece.id), month)
  claim every piece in now.queue {
    if newly_threatens(now, really, piece) { result.warns_of(piece.id) }
  }

  ids = pieces.map(piece => piece.id)
  saved = if_pinned(now, ids, month)
  first = if_permitted(saved, ids)
  second = if_permitted(if_pinned(permitted, ids, month), ids)
  others = now.queue.filter(other => not ids.has(other.id))

  var choice = PinChoice {
    month,
    own: pieces.map(piece => Shift { piece, from: now.prospect(piece), to: first.prospect(piece) }),
    shifts: others
      .filter(other => now.prospect(other).slot() != first.prospect(other).slot())
      .map(other => Shift { piece: other, from: now.prospect(other), to: first.prospect(other) }),
  }

  // Pages that are only supposed to be taken can push one piece out and so leave room for another,
  // which in fact would lose its place.
  choice.threats_meanwhile = threats_among(choice.not_named(now.queue), now, saved)
  choice.threats_if_permitted = threats_among(choice.not_named(others), permitted, second)
    + threats_among(choice.not_named(pieces), first, second)
  choice
}

// The choice of no pin, and one for each planned issue.
pub fn pin_choices(now: Outlook, pieces: [Piece]) -> List<PinChoice> {
  claim every choice in result {
    choice == judge(now, if_permissions_come(now), pieces, choice.month)
  }

  claim result.size == now.projection.lineups.size + 1 and result[0].month is none
  claim every at, lineup in now.projection.lineups { result[at + 1].month == lineup.issue.month }

  permitted = if_permissions_come(now)
  [judge(now, permitted, pieces, none)]
    + now.projection.lineups.map(lineup => judge(now, permitted, pieces, lineup.issue.month))
}
