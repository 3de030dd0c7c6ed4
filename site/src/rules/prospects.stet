// What a projection means for one piece: where it would run, or else why it wouldn't.
import time { YearMonth }
import ./pieces { Piece, PieceId, Pin }
import ./projection { Lineup, Projection }
import ./turns { turn }

pub data Slot { number: Int, month: YearMonth }

// What keeps a pinned piece out of its issue. `needed` counts the pins that are ahead of it too.
pub type Bar = permission | pages(needed: Int, allowed: Int) | writer_limit

// `month` is the one that the issue is planned for.
pub data Block { number: Int, month: YearMonth, bar: Bar }

pub type Prospect =
  | runs(Slot)
  | blocked(Block)
  | needs_permission
  | too_long
  | writer_limit
  | no_room

pub fn Prospect.slot(self) -> Slot? {
  :runs(slot) = self else return none
  slot
}

// A promise is threatened if its piece would run late, or isn't projected at all.
pub fn Prospect.threatens(self, promised_by: YearMonth?) -> Bool {
  promised = promised_by else return false
  not (self is :runs(slot) and slot.month <= promised)
}

pub spec fn lists(pieces: [Piece], id: PieceId) -> Bool {
  any piece in pieces { piece.id == id }
}

pub spec fn is_borne_out(projection: Projection, id: PieceId, prospect: Prospect) -> Bool {
  :runs(slot) = prospect else return lists(projection.left_out, id)
  any lineup in projection.lineups {
    lineup.number == slot.number and lineup.expected == slot.month and lists(lineup.pieces, id)
  }
}

// Why a piece was left out of these lineups.
pub fn obstacle(piece: Piece, lineups: [Lineup]) -> Prospect {
  if piece.pin() is some(pin) { return :blocked(block_of(piece, pin, lineups)) }
  if piece.lacks_permission() { return :needs_permission }
  if lineups.any(lineup => lineup.has_room_for(piece)) { return :writer_limit }
  widest = lineups.map(lineup => lineup.issue.allowance.pages_for(piece.genre)).max()
  if widest is some(pages) and pages < piece.pages { :too_long } else { :no_room }
}

// This goes by the issue as it stood at the piece's turn, since others may have filled it since.
fn block_of(piece: Piece, pin: Pin, lineups: [Lineup]) -> Block {
  lineup = lineups.first_where(it => it.issue.month == pin.month) else {
    panic("every pin is to a planned issue")
  }

  then = Lineup { ..lineup, pieces: lineup.pieces.filter(other => turn(other) < turn(piece)) }
  bar: Bar = if piece.lacks_permission() {
    :permission
  } else if then.has_room_for(piece) {
    :writer_limit
  } else {
    :pages(then.pages_used(piece.genre) + piece.pages, then.issue.allowance.pages_for(piece.genre))
  }

  Block { number: lineup.number, month: pin.month, bar }
}
