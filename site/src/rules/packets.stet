// A packet is the pieces that one person sent together. They're decided one by one, and answered
// in a single letter.
import json { Json }
import time { Date }
import ./people { PersonId }
import ./pieces { Piece, PieceId, Status, Translation }
import ./refusals { Refusal }

pub type PacketId = distinct Int

// The letter's words are kept as they went out, whatever happens to the pieces later.
pub data SentLetter { sent_on: Date, text: Text }

// `note` is the editor's own paragraph for the letter.
pub type Packet {
  pub readonly key id: PacketId,
  pub sender: PersonId,
  pub received_on: Date,
  pub readonly pieces: List<Piece>,
  pub note: Text = "",
  pub readonly letter: SentLetter? = none,
}
  claim not @pieces.is_empty()
  // No piece is ever left undecided behind a letter that has gone.
  claim @letter is none or every piece in @pieces { piece.status != :reading }
  // A sent letter keeps its words, and its decisions stand, whatever method is added later.
  claim every method except [mark_unsent] {
    old @letter is none or (@letter == old @letter and decisions_stand(old @pieces, @pieces))
  }
  // A printed piece is never changed or removed.
  claim every method {
    every piece in old @pieces { piece.status is not :printed(_) or @pieces.has(piece) }
  }

pub Packet is Json

// No piece comes or goes. An accepted one may get another date, or be withdrawn or printed.
spec fn decisions_stand(before: [Piece], after: [Piece]) -> Bool {
  after.size == before.size and every at, was in before {
    now = after[at]
    may_move = was.status is :accepted(_) and now.status is :accepted(_) | :withdrawn | :printed(_)
    now.id == was.id and (now.status == was.status or may_move)
  }
}

pub fn Packet.new(
  id: PacketId,
  sender: PersonId,
  received_on: Date,
  take pieces: List<Piece>,
) -> Packet {
  require not pieces.is_empty()

  Packet { id, sender, received_on, pieces }
}

pub table Stage | label: Str {
  reading       | "Being read"
  letter_owed   | "Letter owed"
  answered      | "Answered"
}

pub fn Packet.stage(self) -> Stage {
  spec is_decided = every piece in @pieces { piece.status != :reading }
  claim (result == :letter_owed) == (is_decided and @letter is none)
  claim (result == :reading) == not is_decided

  if @letter is not none { return :answered }
  if @pieces.any(piece => piece.status == :reading) { :reading } else { :letter_owed }
}

pub fn Packet.has_printed_work(self) -> Bool { @pieces.any(piece => piece.status is :printed(_)) }

pub fn Packet.accepted_pieces(self) -> List<Piece> {
  @pieces.filter(piece => piece.status is :accepted(_))
}

// The packet without its verdicts, permissions, decisions, note and letter.
pub fn Packet.as_logged(self) -> Packet {
  Packet(@id, @sender, @received_on, @pieces.map(piece => Piece {
    ..piece,
    translation: piece.translation.map(it => Translation { translator: it.translator }),
    verdicts: [],
    status: :reading,
  }))
}

// One with printed work can't be deleted at all, so there's nothing to ask.
pub fn Packet.asks_before_deleting(self) -> Bool {
  not @has_printed_work() and (@letter is not none or not @accepted_pieces().is_empty())
}

// Once the letter has gone, the editor can't take a decision back. The writer can still withdraw an
// accepted piece, or agree to another date for it.
pub table can_move(from: Status, to: Status, is_answered: Bool) -> Bool {
  :reading                                | :accepted(_) or :declined or :withdrawn   | _     => true
  :accepted(_)                            | :accepted(_) or :withdrawn or :printed(_) | _     => true
  :accepted(_) or :declined or :withdrawn | :reading                                  | false => true
  _                                       | _                                         | _     => false
}

// Nothing is printed that was withdrawn or never accepted, and nothing leaves print.
pub proof fn only_accepted_work_is_printed(from: Status, to: Status, is_answered: Bool) {
  claim if to is :printed(_) and can_move(from, to, is_answered) { from is :accepted(_) }
  claim if from is :printed(_) { not can_move(from, to, is_answered) }
}

pub fn Packet.position_of(self, id: PieceId) -> Size {
  claim if succeeds { result < @pieces.size and @pieces[result].id == id }

  @pieces.find_where(piece => piece.id == id) else fail Refusal.gone
}

pub fn Packet.set_status(edit self, id: PieceId, status: Status) {
  // Withdrawing or deciding one piece never touches the others.
  claim @pieces.size == old @pieces.size
  claim every i, piece in old @pieces { piece.id == id or @pieces[i] == piece }
  claim identical(self, Packet { ..old self, pieces: @pieces })
  claim if fails { identical(self, old self) }

  // The piece changes in nothing but its status, and only as the table allows.
  claim if succeeds {
    any i, piece in old @pieces {
      piece.id == id
        and @pieces[i] == Piece { ..piece, status }
        and can_move(piece.status, status, @letter is not none)
    }
  }

  at = @position_of(id)
  if not can_move(@pieces[at].status, status, @letter is not none) { fail Refusal.wrong_status }
  @pieces[at].status = copy status
}

// Changes anything about a piece but its id and its status.
pub fn Packet.amend(edit self, id: PieceId, change: fn(edit Piece)) {
  claim @pieces.size == old @pieces.size
  claim every i, piece in old @pieces {
    if piece.id == id {
      (@pieces[i].id, @pieces[i].status) == (id, piece.status)
    } else {
      @pieces[i] == piece
    }
  }

  at = @position_of(id)
  if @pieces[at].status is :printed(_) { fail Refusal.in_print }
  var piece = copy @pieces[at]
  change(edit piece)
  @pieces[at] = Piece { ..piece, id, status: @pieces[at].status }
}

// Adding or removing a piece would make a sent letter's account wrong, so both are refused then.
pub fn Packet.add_piece(edit self, take piece: Piece) {
  claim if old @letter is not none { identical(self, old self) }
  claim if old @letter is none { succeeds and @pieces == old @pieces + [piece] }

  if @letter is not none { fail Refusal.letter_sent }
  @pieces.push(piece)
}

pub fn Packet.remove_piece(edit self, id: PieceId) {
  claim if old @letter is not none { identical(self, old self) }
  claim if succeeds { @pieces.size == old @pieces.size - 1 }
  claim every piece in old @pieces { piece.id == id or @pieces.has(piece) }

  at = @position_of(id)
  if @letter is not none { fail Refusal.letter_sent }
  if @pieces[at].status is :printed(_) { fail Refusal.in_print }
  if @pieces.size == 1 { fail Refusal.last_piece }
  _ = @pieces.remove(at)
}

pub fn Packet.mark_sent(edit self, take letter: SentLetter) {
  claim succeeds == (old @stage() == :letter_owed)
  claim if succeeds { @letter == letter and @pieces == old @pieces }
  claim if succeeds { @stage() == :answered } else { identical(self, old self) }

  match @stage() {
    :reading => fail Refusal.still_reading
    :answered => fail Refusal.letter_sent
    :letter_owed => @letter = letter
  }
}

pub fn Packet.mark_unsent(edit self) {
  claim @letter is none and @pieces == old @pieces

  @letter = none
}
