// Everything that the editor keeps, as the one value that's saved.
import json { Json }
import time { Date }
import unicode
import ./issues { WriterLimit }
import ./letters
import ./packets { Packet, PacketId, SentLetter }
import ./people { Language, Person, PersonId }
import ./pieces { Acceptance, Piece, PieceId, Pin, Status }
import ./refusals { Refusal }
import ./schedule { Schedule }
import ./spelling { looks_blank, person_key, spacing_key, spelling_key }
import ./wording { Signature }

pub data Masthead {
  english: Signature = Signature { magazine: "The Magazine" },
  hebrew: Signature = Signature {},
}

// A Hebrew letter uses the English names where no Hebrew ones have been given.
pub fn Masthead.signature(self, language: Language) -> Signature {
  if language == :english { return @english }
  Signature {
    magazine: if looks_blank(@hebrew.magazine) { @english.magazine } else { @hebrew.magazine },
    editor: if looks_blank(@hebrew.editor) { @english.editor } else { @hebrew.editor },
  }
}

pub data Register {
  masthead: Masthead = Masthead {},
  readers: List<Text> = [],
  limit: WriterLimit = WriterLimit {},
  schedule: Schedule = Schedule(),
  people: List<Person> = [],
  packets: List<Packet> = [],
  is_sample: Bool = false,
  // This has no default, so that some other JSON file can't be read as an empty register.
  last_id: Int,
}

pub Register is Json

pub fn Register.new() -> Register { Register { last_id: 0 } }

// People, packets and pieces all take their ids from here, so no two in a register share one. But
// Undo winds this count back with the rest, and an id is then given out again (identities.stet).
pub fn Register.new_id(edit self) -> Int {
  @last_id += 1
  @last_id
}

pub fn Register.person(self, id: PersonId) -> read Person {
  @people.first_where(person => person.id == id) else panic("nobody in a packet can be removed")
}

// Anyone with the same `person_key` has this name. But an older register may have saved several
// such look-alikes as separate people, so this takes the one whose name is closest to what was
// typed.
pub fn Register.person_named(self, name: Str) -> read Person? {
  // An exact match is the closest, and needs no keys to be worked out.
  if @people.first_where(person => person.name == name) is some(exact) { return exact }

  (wanted, spelling, spacing) = (person_key(name), spelling_key(name), spacing_key(name))
  earliest = try @people.find_where(person => person_key(person.name) == wanted)

  // Next is one that differs only in case or in what can't be seen, and then one that also differs
  // in a space beside punctuation. If they all differ in points or punctuation, it's the earliest.
  @people[earliest..].first_where(person => spelling_key(person.name) == spelling)
    else @people[earliest..].first_where(person => spacing_key(person.name) == spacing)
    else @people[earliest]
}

// Returns the person who has this name, and adds them first if they're new.
pub fn Register.enroll(edit self, name: Str) -> PersonId {
  // No spelling of a known name makes a second person, or changes the one that's there.
  claim if any known in old @people { person_key(known.name) == person_key(name) } {
    @people == old @people and any known in @people { known.id == result }
  }

  if @person_named(name) is some(known) { return known.id }
  id = PersonId(@new_id())
  @people.push(Person { id, name: unicode.trim(name) })
  id
}

pub fn Register.update_person(edit self, person: Person) {
  at = @people.find_where(it => it.id == person.id) else fail Refusal.gone
  wanted = person_key(person.name)
  is_taken = @people.any(other => other.id != person.id and person_key(other.name) == wanted)
  if is_taken and person.name != @people[at].name { fail Refusal.name_taken }
  @people[at] = person
}

pub fn Register.has_work_by(self, id: PersonId) -> Bool {
  @packets.any(packet => packet.sender == id or packet.pieces.any(piece => piece.people().has(id)))
}

pub fn Register.remove_person(edit self, id: PersonId) {
  if @has_work_by(id) { fail Refusal.has_work }
  @people.retain(person => person.id != id)
}

pub fn Register.packet(self, id: PacketId) -> edit Packet fails Refusal {
  @packets.first_where(packet => packet.id == id) else fail Refusal.gone
}

pub fn Register.packet_of(self, id: PieceId) -> edit Packet? {
  @packets.first_where(packet => packet.pieces.any(piece => piece.id == id))
}

// The caller names the packet as it showed it, so that nothing goes that the editor hasn't seen.
pub fn Register.remove_packet(edit self, shown: Packet) {
  claim if fails { identical(self, old self) }
  claim if succeeds { @packets == (old @packets).filter(packet => packet != shown) }
  claim if any piece in shown.pieces { piece.status is :printed(_) } { fails }

  if @packet(shown.id) != shown { fail Refusal.packet_changed }
  if shown.has_printed_work() { fail Refusal.in_print }
  @packets.retain(packet => packet != shown)
}

// Likewise, a piece is only removed as it was shown.
pub fn Register.remove_piece(edit self, shown: Piece) {
  claim if succeeds {
    any packet in old @packets { packet.pieces.has(shown) }
  }

  edit packet = @packet_of(shown.id) else fail Refusal.gone
  if not packet.pieces.has(shown) { fail Refusal.piece_changed }
  packet.remove_piece(shown.id)
}

pub fn Register.pieces_where(self, is_wanted: fn(Piece) -> Bool) -> List<Piece> {
  @packets.flat_map(packet => packet.pieces.filter(is_wanted))
}

// How many times this very piece is in the packets.
pub spec fn Register.times_entered(self, piece: Piece) -> Int {
  @packets.sum(packet => packet.pieces.count_of(piece))
}

// The pieces that are accepted and not yet printed.
pub fn Register.backlog(self) -> List<Piece> {
  claim every piece in result { piece.status is :accepted(_) }
  claim every packet in @packets {
    every piece in packet.pieces {
      if piece.status is :accepted(_) { result.has(piece) }
    }
  }

  claim every piece: Piece {
    if piece.status is :accepted(_) { result.count_of(piece) == @times_entered(piece) }
  }

  @pieces_where(piece => piece.status is :accepted(_))
}

pub fn Register.set_status(edit self, id: PieceId, status: Status) {
  edit packet = @packet_of(id) else fail Refusal.gone
  packet.set_status(id, status)
}

pub fn Register.set_pin(edit self, id: PieceId, pin: Pin?) {
  edit packet = @packet_of(id) else fail Refusal.gone
  :accepted(acceptance) =
    packet.pieces[packet.position_of(id)].status else fail Refusal.wrong_status
  packet.set_status(id, :accepted(Acceptance { ..acceptance, pin }))
}

pub fn Register.amend(edit self, id: PieceId, change: fn(edit Piece)) {
  edit packet = @packet_of(id) else fail Refusal.gone
  packet.amend(id, change)
}

pub fn Register.letter_for(self, packet: Packet) -> Text? {
  claim (result is none) == any piece in packet.pieces { piece.status == :reading }
  claim if result is some(text) {
    any sender in @people {
      sender.id == packet.sender
        and text.bytes == letters.letter_text(packet, sender, @masthead.signature(sender.language))
    }
  }

  recipient = @person(packet.sender)
  letters.compose(packet, recipient, @masthead.signature(recipient.language))
}

// What's kept as sent is the packet's own letter, and so accounts for each of its pieces.
pub fn Register.mark_sent(edit self, id: PacketId, sent_on: Date) {
  claim if succeeds {
    any at, was in old @packets {
      was.id == id
        and @packets[at].pieces == was.pieces
        and @packets[at].letter is some(sent)
        and (old self).letter_for(was) == sent.text
    }
  }

  text = @letter_for(@packet(id)) else fail Refusal.still_reading
  @packet(id).mark_sent(SentLetter { sent_on, text })
}
