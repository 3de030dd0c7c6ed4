// Joins two packets from one sender, so that one letter answers both.
import time { Date, YearMonth }
import ./history { appearances, in_print }
import ./outlook { Outlook }
import ./packets { Packet, PacketId }
import ./people { PersonId }
import ./pieces { Piece }
import ./refusals { Refusal }
import ./register { Register }
import ./spelling { looks_blank, title_key }
import ./turns { is_in_turn, turn_of }

part proofs/regrouping

// Ids are given out as packets are logged, so they settle which of a day's packets is the earlier.
fn arrival(packet: Packet) -> (Date, Int) { (packet.received_on, Int(packet.id)) }

spec fn came_before(a: Packet, b: Packet) -> Bool {
  a.received_on < b.received_on or (a.received_on == b.received_on and Int(a.id) < Int(b.id))
}

spec fn can_be_joined(a: Packet, b: Packet) -> Bool {
  a.id != b.id
    and a.sender == b.sender
    and a.letter is none
    and b.letter is none
    and every mine in a.pieces {
      every theirs in b.pieces { title_key(mine.title) != title_key(theirs.title) }
    }
}

// The sender's other packets, earliest first.
pub fn others_from_sender(register: Register, packet: Packet) -> List<Packet> {
  claim every other: Packet {
    is_theirs = other.sender == packet.sender and other.id != packet.id
    result.count_of(other) == if is_theirs { register.packets.count_of(other) } else { 0 }
  }

  claim every at in 1..result.size { not came_before(result[at], result[at - 1]) }

  register.packets
    .filter(other => other.sender == packet.sender and other.id != packet.id)
    .sorted_by(arrival)
}

// A piece of `other` that a letter couldn't tell from one in `packet`.
pub fn repeated_in(other: Packet, packet: Packet) -> Piece? {
  titles = Set.of(packet.pieces.map(piece => title_key(piece.title)))
  other.pieces.first_where(piece => titles.has(title_key(piece.title)))
}

spec fn times_sent(packets: [Packet], sender: PersonId, piece: Piece) -> Int {
  packets.sum(it => if it.sender == sender { it.pieces.count_of(piece) } else { 0 })
}

// No two different pieces share an id, as is checked whenever a register is read.
spec fn has_distinct_ids(register: Register) -> Bool {
  every a: Piece {
    every b: Piece {
      a.id != b.id or a == b or register.times_entered(a) <= 0 or register.times_entered(b) <= 0
    }
  }
}

// The joined packet takes the earlier one's id, and its place in the register.
pub fn join(edit register: Register, one: PacketId, other: PacketId) {
  spec was = old register.packets
  claim if fails { identical(register, old register) }
  claim identical(register, Register { ..old register, packets: register.packets })

  // It's refused only for a reason, and never joins two senders' packets.
  claim succeeds
    == (was.first_where(it => it.id == one) is some(a)
      and was.first_where(it => it.id == other) is some(b)
      and can_be_joined(a, b))

  // One packet stands for the two, with the earlier's date and its pieces first.
  claim if succeeds {
    register.packets.size == was.size - 1 and any earlier in was {
      any later in was {
        ((earlier.id, later.id) == (one, other) or (earlier.id, later.id) == (other, one))
          and came_before(earlier, later)
          and any it in register.packets {
            (it.id, it.sender, it.received_on) == (earlier.id, earlier.sender, earlier.received_on)
              and it.pieces == earlier.pieces + later.pieces
              and it.letter is none
          }
      }
    }
  }

  // No piece is lost, repeated or changed, or comes to be answered to somebody else.
  claim every piece: Piece {
    register.times_entered(piece) == (old register).times_entered(piece)
  }

  claim every piece: Piece {
    every sender: PersonId {
      times_sent(register.packets, sender, piece) == times_sent(was, sender, piece)
    }
  }

  // Nothing moves in the projection.
  claim every month: YearMonth {
    if has_distinct_ids(old register)
        and Outlook(old register, month) returns before
        and Outlook(register, month) returns after {
      after.queue == before.queue and after.projection == before.projection
    }
  } by {
    if has_distinct_ids(old register) { regrouping_moves_nothing(old register, register, month) }
  }

  // No other packet is touched, and nor is any whose letter has gone.
  claim every packet in was {
    register.packets.has(packet)
      or (packet.letter is none and (packet.id == one or packet.id == other))
  }

  here = register.packets.find_where(it => it.id == one) else fail Refusal.gone
  there = register.packets.find_where(it => it.id == other) else fail Refusal.gone
  if here == there { fail Refusal.not_a_pair }
  is_earlier = arrival(register.packets[here]) < arrival(register.packets[there])
  (earlier, later) = if is_earlier { (here, there) } else { (there, here) }
  register.packets[earlier] = joined(register.packets[earlier], register.packets[later])
  _ = register.packets.remove(later)
}

fn joined(earlier: Packet, later: Packet) -> Packet {
  if earlier.sender != later.sender { fail Refusal.not_a_pair }

  // A letter that has gone would no longer account for every piece in its packet.
  if earlier.letter is not none or later.letter is not none { fail Refusal.letter_sent }
  if repeated_in(later, earlier) is not none { fail Refusal.same_title }

  var packet =
    Packet(earlier.id, earlier.sender, earlier.received_on, earlier.pieces + later.pieces)
  packet.note = joined_notes([earlier.note, later.note])
  packet
}

fn joined_notes(notes: [Text]) -> Text {
  notes.filter(note => not looks_blank(note)).map(note => note.trim()).join("\n\n")
}
