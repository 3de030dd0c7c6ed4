// What would happen if some pieces were pinned to an issue, or unpinned.
import time { YearMonth }
import ./outlook { Outlook }
import ./pieces { Piece, PieceId }
import ./shifts { Shift, moves_among, newly_threatens, shift_of, threats_among }
import ./supposing { if_permissions_come, if_permitted, if_pinned }

// One way to pin some pieces, where no `month` means no pin. It supposes that they have permission.
pub data PinChoice {
  key month: YearMonth?,
  // Where each of those pieces would go, and which others would move.
  own: List<Shift>,
  shifts: List<Shift>,
  // The further promises that would be lost while some of those pieces still lack permission.
  threats_meanwhile: List<Shift> = [],
  // And those that would be lost if the promised and pinned translations got theirs.
  threats_if_permitted: List<Shift> = [],
}

pub fn PinChoice.blocked(self) -> List<Shift> { @own.filter(shift => shift.to is :blocked(_)) }

pub fn PinChoice.own_promises_broken(self) -> List<Shift> {
  @own.filter(shift => shift.to.threatens(shift.piece.promised_by()))
}

pub fn PinChoice.threats(self) -> List<Shift> {
  @shifts.filter(shift => shift.breaks_promise()) + @threats_meanwhile + @threats_if_permitted
}

// Every promise that the editor is warned of.
pub fn PinChoice.warnings(self) -> List<Shift> {
  claim every id: PieceId {
    @warns_of(id) == any shift in result { shift.piece.id == id }
  }

  @own_promises_broken() + @threats()
}

spec fn PinChoice.warns_of(self, id: PieceId) -> Bool {
  (any it in @own {
    it.piece.id == id and it.to.threatens(it.piece.promised_by())
  })
    or (any it in @shifts { it.piece.id == id and it.breaks_promise() })
    or (any it in @threats_meanwhile { it.piece.id == id })
    or (any it in @threats_if_permitted { it.piece.id == id })
}

fn PinChoice.not_named(self, pieces: [Piece]) -> List<Piece> {
  claim every piece in pieces { result.has(piece) or @warns_of(piece.id) }

  named = @warnings().map(shift => shift.piece.id)
  pieces.filter(piece => not named.has(piece.id))
}

// Judges a pin as things stand `now`, and again as they would if the missing permissions came,
// which is `permitted`. It compares those with three more outlooks:
// - `pinned` is what saving really does, with no permission supposed;
// - `with_own_permissions` supposes permission for these pieces, and is the one that's shown;
// - `with_all_permissions` supposes the other promised and pinned pieces' as well.
fn judge_pin(now: Outlook, permitted: Outlook, pieces: [Piece], month: YearMonth?) -> PinChoice {
  claim result.month == month

  // No promise is newly threatened by saving the choice without a warning.
  spec pinned = if_pinned(now, pieces.map(piece => piece.id), month)
  claim every piece in now.queue {
    if newly_threatens(now, pinned, piece) { result.warns_of(piece.id) }
  }

  ids = pieces.map(piece => piece.id)
  pinned = if_pinned(now, ids, month)
  with_own_permissions = if_permitted(pinned, ids)
  with_all_permissions = if_permitted(if_pinned(permitted, ids, month), ids)
  others = now.queue.filter(other => not ids.has(other.id))

  var choice = PinChoice {
    month,
    own: pieces.map(piece => shift_of(piece, now, with_own_permissions)),
    shifts: moves_among(others, now, with_own_permissions),
  }

  // Pages that are only supposed to be taken can push one piece out and so leave room for another,
  // which in fact would lose its place.
  choice.threats_meanwhile = threats_among(choice.not_named(now.queue), now, pinned)
  choice.threats_if_permitted = threats_among(
    choice.not_named(others),
    permitted,
    with_all_permissions,
  ) + threats_among(choice.not_named(pieces), with_own_permissions, with_all_permissions)
  choice
}

// The choice of no pin, and one for each planned issue.
pub fn pin_choices(now: Outlook, pieces: [Piece]) -> List<PinChoice> {
  claim every choice in result {
    choice == judge_pin(now, if_permissions_come(now), pieces, choice.month)
  }

  claim result.size == now.projection.lineups.size + 1 and result[0].month is none
  claim every at, lineup in now.projection.lineups { result[at + 1].month == lineup.issue.month }

  permitted = if_permissions_come(now)
  [judge_pin(now, permitted, pieces, none)]
    + now.projection.lineups.map(lineup => judge_pin(now, permitted, pieces, lineup.issue.month))
}
