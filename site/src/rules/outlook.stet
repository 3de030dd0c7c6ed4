// Where the register's accepted pieces are likely to run, and which promises that would break.
import time { YearMonth }
import ./fidelity { are_planned_in, goes_by, goes_by_the_same }
import ./history { appearances }
import ./issues { WriterLimit }
import ./pieces { Piece, PieceId }
import ./projection { Appearance, Lineup, Projection, project }
import ./prospects { Prospect, Slot, is_borne_out, lists, obstacle }
import ./register { Register }
import ./turns { is_in_turn, turn }

pub type Outlook {
  pub readonly queue: List<Piece>,
  pub readonly projection: Projection,
  prospects: Map<PieceId, Prospect>,
}
  claim every piece: Piece { @projection.times_listed(piece) == @queue.count_of(piece) }
  // A piece is left out only if it would break a rule in every issue.
  claim every piece in @projection.left_out {
    every at in 0..@projection.lineups.size { @projection.rules_out(piece, at) }
  }
  claim @projection.honors_pins()
  // What the screens say about a piece is what the projection did with it.
  claim every piece in @queue { @prospects.has(piece.id) }
  claim every id, prospect in @prospects { is_borne_out(@projection, id, prospect) }

pub fn Outlook.new(register: Register, this_month: YearMonth) -> Outlook {
  claim goes_by(result.projection, register, this_month)

  // It's worked out from these alone, none of which depends on how the pieces are grouped.
  claim is_in_turn(result.queue)
  claim result.projection.past == appearances(register)
  claim result.projection == project(
    result.queue,
    empty_lineups(register, this_month),
    appearances(register),
    register.limit,
  )

  // It lists each of the register's accepted pieces once, and no other piece.
  claim every piece: Piece {
    result.projection.times_listed(piece)
      == if piece.status is :accepted(_) { register.times_entered(piece) } else { 0 }
  }

  lineups = empty_lineups(register, this_month)
  outlook_of(register.backlog(), lineups, appearances(register), register.limit)
}

// The outlook for another backlog, with the same issues, history and limit.
pub fn Outlook.with_backlog(self, pieces: [Piece]) -> Outlook {
  claim goes_by_the_same(result.projection, @projection)
  claim is_permutation(result.queue, pieces)

  lineups = @projection.lineups.map(lineup => Lineup { ..lineup, pieces: [] })
  outlook_of(pieces, lineups, @projection.past, @projection.limit)
}

// The pieces that have no promised date, in the queue's order. A pinned one keeps its place here.
pub fn Outlook.waiting(self) -> List<Piece> {
  @queue
    .filter(piece => piece.promised_by() is none)
    .sorted_by(piece => (piece.rank(), Int(piece.id)))
}

// Returns none for a piece that isn't in the backlog.
pub fn Outlook.find(self, id: PieceId) -> Prospect? {
  claim if result is some(prospect) {
    is_borne_out(@projection, id, prospect)
  } else {
    not lists(@queue, id)
  }

  @prospects.get(id)
}

pub fn Outlook.prospect(self, piece: Piece) -> Prospect {
  claim is_borne_out(@projection, piece.id, result)

  @find(piece.id) else panic("every piece in the backlog is projected or left out")
}

pub fn Outlook.threatened(self) -> List<Piece> {
  // No promise is broken without a warning.
  claim every piece in @queue {
    if piece.status is :accepted(acceptance) and acceptance.promised_by is some(month) {
      result.has(piece)
        or any it in @projection.lineups { it.expected <= month and lists(it.pieces, piece.id) }
    }
  }

  // Each warning is about a promised piece that's late or left out.
  claim every piece in result {
    if piece.status is :accepted(acceptance) and acceptance.promised_by is some(month) {
      lists(@projection.left_out, piece.id)
        or any it in @projection.lineups { it.expected > month and lists(it.pieces, piece.id) }
    } else {
      false
    }
  }

  @queue.filter(piece => @prospect(piece).threatens(piece.promised_by()))
}

// The pinned pieces that are in no issue, beginning with the oldest pin.
pub fn Outlook.blocked(self) -> List<Piece> {
  @projection.left_out.filter(piece => piece.pin() is not none)
}

pub fn Outlook.blocked_from(self, month: YearMonth) -> List<Piece> {
  @projection.left_out.filter(piece => piece.pin()?.month == month)
}

fn outlook_of(
  pieces: [Piece],
  lineups: [Lineup],
  past: [Appearance],
  limit: WriterLimit,
) -> Outlook {
  queue = pieces.sorted_by(turn)
  projection = project(queue, lineups, past, limit)
  var prospects = Map<PieceId, Prospect>()
  for lineup in projection.lineups {
    slot = Slot { number: lineup.number, month: lineup.expected }
    for piece in lineup.pieces { prospects[piece.id] = :runs(slot) }
  }

  for piece in projection.left_out { prospects[piece.id] = obstacle(piece, projection.lineups) }

  // Each piece in the queue is in a lineup or left out, and so has a prospect.
  prove every lineup in projection.lineups {
    every piece in lineup.pieces { prospects.has(piece.id) }
  }

  prove every piece in projection.left_out { prospects.has(piece.id) }
  prove every piece in queue { projection.times_listed(piece) > 0 }
  prove every piece in queue {
    projection.left_out.has(piece) or any lineup in projection.lineups { lineup.pieces.has(piece) }
  }

  Outlook { queue, projection, prospects }
}

fn empty_lineups(register: Register, this_month: YearMonth) -> List<Lineup> {
  claim are_planned_in(result, register, this_month)

  var lineups = List<Lineup>()
  for at, issue in register.schedule.planned {
    number = register.schedule.next_number() + at
    lineups.push(Lineup { number, issue, expected: max(issue.month, this_month) })
  }

  lineups
}
