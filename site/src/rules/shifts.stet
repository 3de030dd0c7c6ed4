// How pieces would move from one outlook to another, and which promises that would break.
import ./outlook { Outlook }
import ./pieces { Piece }
import ./prospects { Prospect }

pub data Shift { piece: Piece, from: Prospect, to: Prospect }

pub fn shift_of(piece: Piece, before: Outlook, after: Outlook) -> Shift {
  Shift { piece, from: before.prospect(piece), to: after.prospect(piece) }
}

pub fn Shift.breaks_promise(self) -> Bool {
  promised_by = @piece.promised_by()
  @to.threatens(promised_by) and not @from.threatens(promised_by)
}

// The pieces that would enter, leave or change their issue.
pub fn moves_among(pieces: [Piece], before: Outlook, after: Outlook) -> List<Shift> {
  pieces
    .filter(piece => before.prospect(piece).slot() != after.prospect(piece).slot())
    .map(piece => shift_of(piece, before, after))
}

pub spec fn newly_threatens(before: Outlook, after: Outlook, piece: Piece) -> Bool {
  after.prospect(piece).threatens(piece.promised_by())
    and not before.prospect(piece).threatens(piece.promised_by())
}

pub fn threats_among(pieces: [Piece], before: Outlook, after: Outlook) -> List<Shift> {
  claim every piece in pieces {
    if newly_threatens(before, after, piece) {
      any shift in result { shift.piece == piece }
    }
  }

  claim every shift in result {
    pieces.has(shift.piece)
      and newly_threatens(before, after, shift.piece)
      and shift.to == after.prospect(shift.piece)
  }

  pieces.map(piece => shift_of(piece, before, after)).filter(shift => shift.breaks_promise())
}
