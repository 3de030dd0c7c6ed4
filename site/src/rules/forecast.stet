// What would happen if a piece were accepted.
import time { YearMonth }
import ./accepting { acceptance_for }
import ./outlook { Outlook }
import ./people { PersonId }
import ./pieces { Genre, Piece, PieceId }
import ./prospects { Prospect, is_borne_out }
import ./supposing { if_accepted, if_permissions_come }

// How an acceptance would move a piece that's already in the backlog.
pub data Shift { piece: Piece, from: Prospect, to: Prospect }

pub fn Shift.breaks_promise(self) -> Bool {
  promised_by = @piece.promised_by()
  @to.threatens(promised_by) and not @from.threatens(promised_by)
}

pub data Forecast { promised_by: YearMonth?, prospect: Prospect, shifts: List<Shift> }

pub fn Forecast.breaks_own_promise(self) -> Bool { @prospect.threatens(@promised_by) }

pub fn Forecast.threats(self) -> List<Shift> { @shifts.filter(shift => shift.breaks_promise()) }

// One way to accept a piece. `threats_if_permitted` has the further promises that would be lost if
// the promised and pinned translations got their permissions, which may include the one that's
// being made.
pub data Choice {
  key promised_by: YearMonth?,
  forecast: Forecast,
  threats_if_permitted: List<Shift>,
}

pub fn Choice.threats(self) -> List<Shift> { @forecast.threats() + @threats_if_permitted }

pub fn Forecast.new(now: Outlook, piece: Piece, promised_by: YearMonth?) -> Forecast {
  spec supposed = if_accepted(now, piece, promised_by)
  claim result.promised_by == promised_by
  claim is_borne_out(supposed.projection, piece.id, result.prospect)

  // The editor is warned of each promise that the acceptance would newly threaten, and of no other.
  claim every other in now.queue {
    is_harmed = supposed.prospect(other).threatens(other.promised_by())
      and not now.prospect(other).threatens(other.promised_by())
    is_named = any shift in result.shifts { shift.piece == other and shift.breaks_promise() }
    other.id == piece.id or is_named == is_harmed
  }

  claim every shift in result.shifts { now.queue.has(shift.piece) and shift.piece.id != piece.id }

  then = if_accepted(now, piece, promised_by)
  shifts = now.queue
    .filter(
      other => other.id != piece.id and now.prospect(other).slot() != then.prospect(other).slot()
    )
    .map(other => Shift { piece: other, from: now.prospect(other), to: then.prospect(other) })
  Forecast { promised_by, prospect: then.prospect(piece), shifts }
}

pub spec fn newly_threatens(before: Outlook, after: Outlook, piece: Piece) -> Bool {
  after.prospect(piece).threatens(piece.promised_by())
    and not before.prospect(piece).threatens(piece.promised_by())
}

pub fn threats_among(pieces: [Piece], before: Outlook, after: Outlook) -> List<Shift> {
  claim every piece in pieces {
    if newly_threatens(before, after, piece) {
      any shift in result { shift.piece == piece }
    }
  }

  claim every shift in result {
    pieces.has(shift.piece)
      and newly_threatens(before, after, shift.piece)
      and shift.to == after.prospect(shift.piece)
  }

  pieces
    .map(piece => Shift { piece, from: before.prospect(piece), to: after.prospect(piece) })
    .filter(shift => shift.breaks_promise())
}

// Judges a choice as things stand `now`, and again with the missing permissions, as `permitted`.
fn judge(now: Outlook, permitted: Outlook, piece: Piece, promised_by: YearMonth?) -> Choice {
  spec first = if_accepted(now, piece, promised_by)
  spec second = if_accepted(permitted, piece, promised_by)
  claim result.promised_by == promised_by and result.forecast == Forecast(now, piece, promised_by)

  // The second list has each promise that only the second forecast newly threatens, and no other.
  claim every other in now.queue {
    if other.id != piece.id {
      (any shift in result.threats_if_permitted { shift.piece == other })
        == (not newly_threatens(now, first, other) and newly_threatens(permitted, second, other))
    }
  }

  // It has the promise that's being made exactly if the first keeps it and the second doesn't.
  claim (any shift in result.threats_if_permitted { shift.piece.id == piece.id })
    == (second.prospect(piece).threatens(promised_by)
      and not first.prospect(piece).threatens(promised_by))

  // Each warning is about a real piece, and says where it would then run.
  claim every shift in result.threats_if_permitted {
    (shift.piece.id == piece.id or now.queue.has(shift.piece))
      and shift.to == second.prospect(shift.piece)
  }

  forecast = Forecast(now, piece, promised_by)
  named = forecast.threats().map(shift => shift.piece)
  prove every other in now.queue {
    other.id == piece.id or named.has(other) == newly_threatens(now, first, other)
  }

  prove forecast.prospect == first.prospect(piece)
  then = if_accepted(permitted, piece, promised_by)
  others = now.queue.filter(other => other.id != piece.id and not named.has(other))
  var threats_if_permitted = threats_among(others, permitted, then)
  prove every shift in threats_if_permitted {
    now.queue.has(shift.piece) and not newly_threatens(now, first, shift.piece)
  }

  accepted = Piece { ..piece, status: :accepted(acceptance_for(now.queue, piece.id, promised_by)) }
  own = Shift { piece: accepted, from: forecast.prospect, to: then.prospect(accepted) }
  if own.breaks_promise() { threats_if_permitted.push(own) }

  Choice { promised_by, forecast, threats_if_permitted }
}

// The choice of making no promise, and one for each month that could be promised.
pub fn choices(now: Outlook, piece: Piece) -> List<Choice> {
  claim every choice in result {
    choice == judge(now, if_permissions_come(now), piece, choice.promised_by)
  }

  claim result.size > 0 and result[0].promised_by is none
  claim every lineup in now.projection.lineups {
    any choice in result { choice.promised_by == lineup.expected }
  }

  var months = Set.of(now.projection.lineups.map(lineup => lineup.expected))
  if piece.promised_by() is some(month) { months.add(month) }
  permitted = if_permissions_come(now)
  var offered: List<Choice> = [judge(now, permitted, piece, none)]
  in_order = months.keys().sorted()
  for at, month in in_order {
    invariant offered.size == at + 1
    invariant every done in 0..at { offered[done + 1].promised_by == in_order[done] }

    offered.push(judge(now, permitted, piece, month))
  }

  prove every lineup in now.projection.lineups { in_order.has(lineup.expected) }

  offered
}

// Where a piece of the usual length would run, if it came from a new writer and waited its turn.
pub fn newcomer_prospect(now: Outlook, genre: Genre) -> Prospect {
  // The register's ids begin at 1.
  piece = Piece { id: PieceId(0), title: "", genre, pages: genre.usual_pages, writer: PersonId(0) }
  Forecast(now, piece, none).prospect
}
