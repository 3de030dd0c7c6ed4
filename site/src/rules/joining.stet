// Joins two packets from one sender, so that one letter answers both.
import time { Date }
import ./packets { Packet, PacketId }
import ./pieces { Piece }
import ./refusals { Refusal }
import ./register { Register }
import ./spelling { looks_blank, spelling_key }

// Ids are given out as packets are logged, so they settle which of a day's packets is the earlier.
fn arrival(packet: Packet) -> (Date, Int) { (packet.received_on, Int(packet.id)) }

// The sender's other packets, earliest first.
pub fn others_from_sender(register: Register, packet: Packet) -> List<Packet> {
  register.packets
    .filter(other => other.sender == packet.sender and other.id != packet.id)
    .sorted_by(arrival)
}

// A piece of `other` that a letter couldn't tell from one in `packet`.
pub fn repeated_in(other: Packet, packet: Packet) -> Piece? {
  titles = Set.of(packet.pieces.map(piece => spelling_key(piece.title)))
  other.pieces.first_where(piece => titles.has(spelling_key(piece.title)))
}

// The joined packet takes the earlier one's id, and its place in the register.
pub fn join(edit register: Register, one: PacketId, other: PacketId) {
  here = register.packets.find_where(it => it.id == one) else fail Refusal.gone
  there = register.packets.find_where(it => it.id == other) else fail Refusal.gone
  if here == there { fail Refusal.not_a_pair }
  is_earlier = arrival(register.packets[here]) < arrival(register.packets[there])
  (earlier, later) = if is_earlier { (here, there) } else { (there, here) }
  register.packets[earlier] = joined(register.packets[earlier], register.packets[later])
  _ = register.packets.remove(later)
}

fn joined(earlier: Packet, later: Packet) -> Packet {
  if earlier.sender != later.sender { fail Refusal.not_a_pair }

  // A letter that has gone would no longer account for every piece in its packet.
  if earlier.letter is not none or later.letter is not none { fail Refusal.letter_sent }
  if repeated_in(later, earlier) is not none { fail Refusal.same_title }

  var packet =
    Packet(earlier.id, earlier.sender, earlier.received_on, earlier.pieces + later.pieces)
  packet.note = joined_notes([earlier.note, later.note])
  packet
}

fn joined_notes(notes: [Text]) -> Text {
  notes.filter(note => not looks_blank(note)).map(note => note.trim()).join("\n\n")
}
