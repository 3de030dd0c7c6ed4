// Where the register's accepted pieces are likely to run, and which promises that would break.
import time { YearMonth }
import ./fidelity { are_planned_in, goes_by, is_history_of }
import ./issues { Issue, WriterLimit }
import ./pieces { Piece, PieceId, Pin }
import ./pins { have_same_pins }
import ./projection { Appearance, Lineup, Projection, project }
import ./refusals { Refusal }
import ./register { Register }

part proofs/regrouping

pub data Slot { number: Int, month: YearMonth }

// What keeps a pinned piece out of its issue. `needed` counts the pins that are ahead of it too.
pub type Bar = permission | pages(needed: Int, allowed: Int) | writer_limit

// `month` is the one that the issue is planned for.
pub data Block { number: Int, month: YearMonth, bar: Bar }

// Where a piece would run, or else why it wouldn't.
pub type Prospect =
  | runs(Slot)
  | blocked(Block)
  | needs_permission
  | too_long
  | writer_limit
  | no_room

pub fn Prospect.slot(self) -> Slot? {
  :runs(slot) = self else return none
  slot
}

// A promise is threatened if its piece would run late, or isn't projected at all.
pub fn Prospect.threatens(self, promised_by: YearMonth?) -> Bool {
  promised = promised_by else return false
  not (self is :runs(slot) and slot.month <= promised)
}

pub type Outlook {
  pub readonly queue: List<Piece>,
  pub readonly projection: Projection,
  prospects: Map<PieceId, Prospect>,
}
  claim every piece: Piece { @projection.times_listed(piece) == @queue.count_of(piece) }
  // A piece is left out only if it would break a rule in every issue.
  claim every piece in @projection.left_out {
    every at in 0..@projection.lineups.size { @projection.rules_out(piece, at) }
  }
  claim @projection.honors_pins()
  // What the screens say about a piece is what the projection did with it.
  claim every piece in @queue { @prospects.has(piece.id) }
  claim every id, prospect in @prospects { is_borne_out(@projection, id, prospect) }

spec fn lists(pieces: [Piece], id: PieceId) -> Bool {
  any piece in pieces { piece.id == id }
}

pub spec fn is_borne_out(projection: Projection, id: PieceId, prospect: Prospect) -> Bool {
  :runs(slot) = prospect else return lists(projection.left_out, id)
  any lineup in projection.lineups {
    lineup.number == slot.number and lineup.expected == slot.month and lists(lineup.pieces, id)
  }
}

pub fn Outlook.new(register: Register, this_month: YearMonth) -> Outlook {
  claim goes_by(result.projection, register, this_month)

  // It's worked out from these alone, none of which depends on how the pieces are grouped.
  claim is_in_turn(result.queue)
  claim result.projection.past == appearances(register)
  claim result.projection == project(
    result.queue,
    empty_lineups(register, this_month),
    appearances(register),
    register.limit,
  )

  // It lists each of the register's accepted pieces once, and no other piece.
  claim every piece: Piece {
    result.projection.times_listed(piece)
      == if piece.status is :accepted(_) { register.times_entered(piece) } else { 0 }
  }

  lineups = empty_lineups(register, this_month)
  outlook_of(register.backlog(), lineups, appearances(register), register.limit)
}

// Returns the outlook if this piece joined the backlog, in place of any version that's there.
pub fn Outlook.supposing(self, piece: Piece) -> Outlook {
  // Nothing else is supposed, about the other pieces or about the register.
  claim is_permutation(result.queue, @queue.filter(other => other.id != piece.id) + [piece])
  claim every register: Register {
    every month: YearMonth {
      if goes_by(@projection, register, month) { goes_by(result.projection, register, month) }
    }
  }

  @with_backlog(@queue.filter(other => other.id != piece.id) + [piece])
}

// Returns the outlook if every accepted translation with a promised date or a pin had its
// permission. Those are projected as original work is, so that no permission has to be made up.
pub fn Outlook.supposing_permissions(self) -> Outlook {
  // No promised or pinned piece is held for permission, and nothing else is supposed.
  claim every piece in result.queue {
    (piece.promised_by() is none and piece.pin() is none) or not piece.lacks_permission()
  }

  claim is_permutation(result.queue, @queue.map(as_if_permitted))
  claim every register: Register {
    every month: YearMonth {
      if goes_by(@projection, register, month) { goes_by(result.projection, register, month) }
    }
  }

  @with_backlog(@queue.map(as_if_permitted))
}

fn as_if_permitted(piece: Piece) -> Piece {
  claim Piece { ..result, translation: piece.translation } == piece
  claim if piece.promised_by() is none and piece.pin() is none { result == piece }

  if piece.promised_by() is none and piece.pin() is none { return piece }
  Piece { ..piece, translation: none }
}

pub fn Outlook.with_backlog(self, pieces: [Piece]) -> Outlook {
  lineups = @projection.lineups.map(lineup => Lineup { ..lineup, pieces: [] })
  outlook_of(pieces, lineups, @projection.past, @projection.limit)
}

// The pieces that have no promised date, in the queue's order. A pinned one keeps its place here.
pub fn Outlook.waiting(self) -> List<Piece> {
  @queue
    .filter(piece => piece.promised_by() is none)
    .sorted_by(piece => (piece.rank(), Int(piece.id)))
}

// Returns none for a piece that isn't in the backlog.
pub fn Outlook.find(self, id: PieceId) -> Prospect? {
  claim if result is some(prospect) {
    is_borne_out(@projection, id, prospect)
  } else {
    not lists(@queue, id)
  }

  @prospects.get(id)
}

pub fn Outlook.prospect(self, piece: Piece) -> Prospect {
  claim is_borne_out(@projection, piece.id, result)

  @find(piece.id) else panic("every piece in the backlog is projected or left out")
}

pub fn Outlook.threatened(self) -> List<Piece> {
  // No promise is broken without a warning.
  claim every piece in @queue {
    if piece.status is :accepted(terms) and terms.promised_by is some(month) {
      result.has(piece)
        or any it in @projection.lineups { it.expected <= month and lists(it.pieces, piece.id) }
    }
  }

  // Each warning is about a promised piece that's late or left out.
  claim every piece in result {
    if piece.status is :accepted(terms) and terms.promised_by is some(month) {
      lists(@projection.left_out, piece.id)
        or any it in @projection.lineups { it.expected > month and lists(it.pieces, piece.id) }
    } else {
      false
    }
  }

  @queue.filter(piece => @prospect(piece).threatens(piece.promised_by()))
}

// The pinned pieces that are in no issue, beginning with the oldest pin.
pub fn Outlook.blocked(self) -> List<Piece> {
  @projection.left_out.filter(piece => piece.pin() is not none)
}

pub fn Outlook.blocked_from(self, month: YearMonth) -> List<Piece> {
  @projection.left_out.filter(piece => piece.pin()?.month == month)
}

// Prints the next issue with the pieces that are projected into it, and unpins those that are
// blocked from it. The caller names both as it showed them, so that nothing else is done if the
// register has changed since.
pub fn go_to_press(
  edit register: Register,
  shown: Lineup,
  this_month: YearMonth,
  left_behind: [Piece] = [],
) {
  // No piece is printed in another issue than the one that it's pinned to.
  claim if succeeds {
    every piece in shown.pieces {
      if piece.pin() is some(pin) { pin.month == shown.issue.month }
    }
  }

  now = Outlook(register, this_month)
  is_as_shown = now.projection.lineups.first() == shown
    and have_same_pins(now.blocked_from(shown.issue.month), left_behind)
  if not is_as_shown { fail Refusal.lineup_changed }

  for piece in left_behind { register.set_pin(piece.id, none) }
  for piece in shown.pieces { register.set_status(piece.id, :printed(shown.issue.month)) }
  register.schedule.close_next()
}

// The issues that have gone to press, with what ran in each.
pub fn printed_lineups(register: Register) -> List<Lineup> {
  printed = in_print(register)
  var lineups = List<Lineup>()
  for at, issue in register.schedule.printed {
    pieces = printed.filter(piece => piece.status == :printed(issue.month))
    number = register.schedule.first_number + at
    lineups.push(Lineup { number, issue, expected: issue.month, pieces })
  }

  lineups
}

fn outlook_of(
  pieces: [Piece],
  lineups: [Lineup],
  past: [Appearance],
  limit: WriterLimit,
) -> Outlook {
  queue = pieces.sorted_by(turn)
  projection = project(queue, lineups, past, limit)
  var prospects = Map<PieceId, Prospect>()
  for lineup in projection.lineups {
    slot = Slot { number: lineup.number, month: lineup.expected }
    for piece in lineup.pieces { prospects[piece.id] = :runs(slot) }
  }

  for piece in projection.left_out { prospects[piece.id] = obstacle(piece, projection.lineups) }

  // Each piece in the queue is in a lineup or left out, and so has a prospect.
  prove every lineup in projection.lineups {
    every piece in lineup.pieces { prospects.has(piece.id) }
  }

  prove every piece in projection.left_out { prospects.has(piece.id) }
  prove every piece in queue { projection.times_listed(piece) > 0 }
  prove every piece in queue {
    projection.left_out.has(piece) or any lineup in projection.lineups { lineup.pieces.has(piece) }
  }

  Outlook { queue, projection, prospects }
}

// Pinned pieces choose first, beginning with the oldest pin, and then promised ones, beginning with
// the most urgent. The id settles a tie, since a forecast doesn't list the pieces in the register's
// order.
fn turn(piece: Piece) -> (Bool, Int, Int, Int, Int) {
  pin = piece.pin()
  (pin is none, pin?.order else 0, deadline(piece), piece.rank(), Int(piece.id))
}

// The same as `turn`, for proofs, which can't use a function that may panic.
spec fn turn_of(piece: Piece) -> (Bool, Int, Int, Int, Int) {
  rank = if piece.status is :accepted(terms) { terms.rank } else { 0 }
  (piece.pin() is none, piece.pin()?.order else 0, deadline(piece), rank, Int(piece.id))
}

spec fn is_in_turn(queue: [Piece]) -> Bool {
  every at in 1..queue.size { not (turn_of(queue[at]) < turn_of(queue[at - 1])) }
}

fn deadline(piece: Piece) -> Int {
  promised = piece.promised_by() else return Int.max_value()
  promised.year * 12 + promised.month
}

fn obstacle(piece: Piece, lineups: [Lineup]) -> Prospect {
  if piece.pin() is some(pin) { return :blocked(block_of(piece, pin, lineups)) }
  if piece.lacks_permission() { return :needs_permission }
  if lineups.any(lineup => lineup.has_room_for(piece)) { return :writer_limit }
  widest = lineups.map(lineup => lineup.issue.allowance.pages_for(piece.genre)).max()
  if widest is some(pages) and pages < piece.pages { :too_long } else { :no_room }
}

// This goes by the issue as it stood at the piece's turn, since others may have filled it since.
fn block_of(piece: Piece, pin: Pin, lineups: [Lineup]) -> Block {
  lineup = lineups.first_where(it => it.issue.month == pin.month) else {
    panic("every pin is to a planned issue")
  }

  then = Lineup { ..lineup, pieces: lineup.pieces.filter(other => turn(other) < turn(piece)) }
  bar: Bar = if piece.lacks_permission() {
    :permission
  } else if then.has_room_for(piece) {
    :writer_limit
  } else {
    :pages(then.pages_used(piece.genre) + piece.pages, then.issue.allowance.pages_for(piece.genre))
  }

  Block { number: lineup.number, month: pin.month, bar }
}

fn empty_lineups(register: Register, this_month: YearMonth) -> List<Lineup> {
  claim are_planned_in(result, register, this_month)

  var lineups = List<Lineup>()
  for at, issue in register.schedule.planned {
    number = register.schedule.next_number() + at
    lineups.push(Lineup { number, issue, expected: max(issue.month, this_month) })
  }

  lineups
}

fn appearances(register: Register) -> List<Appearance> {
  claim is_history_of(result, register)
  claim result == appearances_of(in_print(register), register.schedule.printed, register.limit)

  appearances_of(in_print(register), register.schedule.printed, register.limit)
}

// The printed pieces in the order in which they were logged, which joining packets can't change.
fn in_print(register: Register) -> List<Piece> {
  claim every piece: Piece {
    result.count_of(piece)
      == if piece.status is :printed(_) { register.times_entered(piece) } else { 0 }
  }

  claim every packet in register.packets {
    every piece in packet.pieces {
      if piece.status is :printed(_) { result.has(piece) }
    }
  }

  claim every piece in result {
    any packet in register.packets { packet.pieces.has(piece) }
  }

  claim every at in 1..result.size { Int(result[at - 1].id) <= Int(result[at].id) }

  register.pieces_where(piece => piece.status is :printed(_)).sorted_by(piece => Int(piece.id))
}

fn appearances_of(pieces: [Piece], printed: [Issue], limit: WriterLimit) -> List<Appearance> {
  claim every piece in pieces {
    if piece.status is :printed(month) {
      ago = printed.count(issue => issue.month >= month)
      ago > limit.issues_off
        or any seen in result { seen.writer == piece.writer and seen.issues_ago == ago }
    }
  }

  claim every seen in result {
    any piece in pieces {
      piece.writer == seen.writer
        and piece.status is :printed(month)
        and seen.issues_ago == printed.count(issue => issue.month >= month)
    }
  }

  var found = List<Appearance>()
  for piece in pieces {
    :printed(month) = piece.status else continue
    issues_ago = printed.count(issue => issue.month >= month)
    if issues_ago <= limit.issues_off {
      found.push(Appearance { writer: piece.writer, issues_ago })
    }
  }

  found
}

// No two different pieces share an id, as is checked whenever a register is read.
pub spec fn has_distinct_ids(register: Register) -> Bool {
  every a: Piece {
    every b: Piece {
      a.id != b.id or a == b or register.times_entered(a) <= 0 or register.times_entered(b) <= 0
    }
  }
}
