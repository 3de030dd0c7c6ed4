// What would happen if a piece were accepted.
import time { YearMonth }
import ./accepting { acceptance_for }
import ./outlook { Outlook }
import ./people { PersonId }
import ./pieces { Genre, Piece, PieceId }
import ./prospects { Prospect, is_borne_out }
import ./shifts { Shift, moves_among, newly_threatens, threats_among }
import ./supposing { if_accepted, if_permissions_come }

pub data Forecast { promised_by: YearMonth?, prospect: Prospect, shifts: List<Shift> }

pub fn Forecast.breaks_own_promise(self) -> Bool { @prospect.threatens(@promised_by) }

pub fn Forecast.threats(self) -> List<Shift> { @shifts.filter(shift => shift.breaks_promise()) }

// One way to accept a piece. `threats_if_permitted` has the further promises that would be lost if
// the promised and pinned translations got their permissions, which may include the one that's
// being made.
pub data Choice {
  key promised_by: YearMonth?,
  forecast: Forecast,
  threats_if_permitted: List<Shift>,
}

pub fn Choice.threats(self) -> List<Shift> { @forecast.threats() + @threats_if_permitted }

pub fn Forecast.new(now: Outlook, piece: Piece, promised_by: YearMonth?) -> Forecast {
  spec accepted = if_accepted(now, piece, promised_by)
  claim result.promised_by == promised_by
  claim is_borne_out(accepted.projection, piece.id, result.prospect)

  // The editor is warned of each promise that the acceptance would newly threaten, and of no other.
  claim every other in now.queue {
    is_harmed = accepted.prospect(other).threatens(other.promised_by())
      and not now.prospect(other).threatens(other.promised_by())
    is_named = any shift in result.shifts { shift.piece == other and shift.breaks_promise() }
    other.id == piece.id or is_named == is_harmed
  }

  claim every shift in result.shifts { now.queue.has(shift.piece) and shift.piece.id != piece.id }

  accepted = if_accepted(now, piece, promised_by)
  shifts = moves_among(now.queue, now, accepted).filter(shift => shift.piece.id != piece.id)
  Forecast { promised_by, prospect: accepted.prospect(piece), shifts }
}

// Judges a promise as things stand `now`, and again as they would if the missing permissions came,
// which is `permitted`. Both times, the piece itself is supposed to have its permission.
fn judge_promise(
  now: Outlook,
  permitted: Outlook,
  piece: Piece,
  promised_by: YearMonth?,
) -> Choice {
  spec accepted = if_accepted(now, piece, promised_by)
  spec accepted_and_permitted = if_accepted(permitted, piece, promised_by)
  claim result.promised_by == promised_by and result.forecast == Forecast(now, piece, promised_by)

  // The further threats are each promise that's newly threatened only with the permissions.
  claim every other in now.queue {
    if other.id != piece.id {
      (any shift in result.threats_if_permitted { shift.piece == other })
        == (not newly_threatens(now, accepted, other)
          and newly_threatens(permitted, accepted_and_permitted, other))
    }
  }

  // They have the promise that's being made exactly if it's kept only without the permissions.
  claim (any shift in result.threats_if_permitted { shift.piece.id == piece.id })
    == (accepted_and_permitted.prospect(piece).threatens(promised_by)
      and not accepted.prospect(piece).threatens(promised_by))

  // Each warning is about a real piece, and says where it would then run.
  claim every shift in result.threats_if_permitted {
    (shift.piece.id == piece.id or now.queue.has(shift.piece))
      and shift.to == accepted_and_permitted.prospect(shift.piece)
  }

  forecast = Forecast(now, piece, promised_by)
  named = forecast.threats().map(shift => shift.piece)
  prove every other in now.queue {
    other.id == piece.id or named.has(other) == newly_threatens(now, accepted, other)
  }

  prove forecast.prospect == accepted.prospect(piece)
  accepted_and_permitted = if_accepted(permitted, piece, promised_by)
  others = now.queue.filter(other => other.id != piece.id and not named.has(other))
  var threats_if_permitted = threats_among(others, permitted, accepted_and_permitted)
  prove every shift in threats_if_permitted {
    now.queue.has(shift.piece) and not newly_threatens(now, accepted, shift.piece)
  }

  promised = Piece { ..piece, status: :accepted(acceptance_for(now.queue, piece.id, promised_by)) }
  own = Shift {
    piece: promised,
    from: forecast.prospect,
    to: accepted_and_permitted.prospect(promised),
  }

  if own.breaks_promise() { threats_if_permitted.push(own) }

  Choice { promised_by, forecast, threats_if_permitted }
}

// The choice of making no promise, and one for each month that could be promised.
pub fn choices(now: Outlook, piece: Piece) -> List<Choice> {
  claim every choice in result {
    choice == judge_promise(now, if_permissions_come(now), piece, choice.promised_by)
  }

  claim result.size > 0 and result[0].promised_by is none
  claim every lineup in now.projection.lineups {
    any choice in result { choice.promised_by == lineup.expected }
  }

  var months = Set.of(now.projection.lineups.map(lineup => lineup.expected))
  if piece.promised_by() is some(month) { months.add(month) }
  permitted = if_permissions_come(now)
  var offered: List<Choice> = [judge_promise(now, permitted, piece, none)]
  in_order = months.keys().sorted()
  for at, month in in_order {
    invariant offered.size == at + 1
    invariant every done in 0..at { offered[done + 1].promised_by == in_order[done] }

    offered.push(judge_promise(now, permitted, piece, month))
  }

  prove every lineup in now.projection.lineups { in_order.has(lineup.expected) }

  offered
}

// Where a piece of the usual length would run, if it came from a new writer and waited its turn.
pub fn newcomer_prospect(now: Outlook, genre: Genre) -> Prospect {
  // The register's ids begin at 1.
  piece = Piece { id: PieceId(0), title: "", genre, pages: genre.usual_pages, writer: PersonId(0) }
  Forecast(now, piece, none).prospect
}
