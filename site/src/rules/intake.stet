// Enters what the editor types about a packet or a piece, where people go by name.
import time { Date }
import unicode
import ./packets { Packet, PacketId }
import ./pieces { Genre, Pages, Piece, PieceId, Translation }
import ./refusals { Refusal }
import ./register { Register }
import ./spelling { looks_blank, title_key }

// `translator` is blank for original work.
pub data Entry { title: Text, genre: Genre, pages: Pages, writer: Text, translator: Text = "" }

fn piece_from(edit register: Register, id: PieceId, entry: Entry) -> Piece {
  // Work that's entered with a translator is a translation, and has no permission yet.
  claim if looks_blank(entry.translator) {
    result.translation is none
  } else {
    result.translation is some(translation) and translation.permission is none
  }

  var piece = Piece {
    id,
    title: unicode.trim(entry.title),
    genre: entry.genre,
    pages: entry.pages,
    writer: register.enroll(entry.writer),
  }

  if not looks_blank(entry.translator) {
    piece.translation = Translation { translator: register.enroll(entry.translator) }
  }

  piece
}

fn new_piece(edit register: Register, entry: Entry) -> Piece {
  id = PieceId(register.new_id())
  piece_from(edit register, id, entry)
}

// A letter that accepted "Untitled" and declined "Untitled" would account for neither. Only new
// titles are checked, so that look-alikes which are already saved don't lock their packet.
fn check_titles(titles: [Text], beside: [Piece] = []) {
  var taken = Set.of(beside.map(piece => title_key(piece.title)))
  for title in titles {
    if not taken.add(title_key(title)) { fail Refusal.same_title }
  }
}

pub fn log_packet(
  edit register: Register,
  sender: Str,
  received_on: Date,
  entries: [Entry],
) -> PacketId {
  if entries.is_empty() { fail Refusal.last_piece }
  check_titles(entries.map(entry => entry.title))
  id = PacketId(register.new_id())
  pieces = entries.map(entry => new_piece(edit register, entry))
  packet = Packet(id, register.enroll(sender), received_on, pieces)
  register.packets.push(packet)
  id
}

pub fn add_piece(edit register: Register, packet: PacketId, entry: Entry) {
  check_titles([entry.title], beside: register.packet(packet).pieces)
  piece = new_piece(edit register, entry)
  register.packet(packet).add_piece(piece)
}

// The editor's yes to losing a permission, which holds for the piece and its people's names as she
// saw them.
pub data Consent { piece: Piece, names: List<Text> }

pub fn Consent.new(register: Register, piece: Piece) -> Consent {
  Consent { piece, names: piece.people().map(id => register.person(id).name) }
}

// Permission is given for one writer's work in one person's translation, so it lapses if either of
// them is changed. That takes the editor's consent.
pub fn correct_piece(edit register: Register, id: PieceId, entry: Entry, consent: Consent? = none) {
  claim every i, packet in register.packets {
    every j, piece in packet.pieces {
      if piece.translation?.permission is not none {
        was = (old register).packets[i].pieces[j]
        piece.writer == was.writer and piece.translation == was.translation
      }
    }
  }

  // No permission is lost that the editor hasn't agreed to lose.
  claim every i, packet in (old register).packets {
    every j, was in packet.pieces {
      if was.translation?.permission is not none and consent?.piece != was {
        register.packets[i].pieces[j].translation == was.translation
      }
    }
  }

  packet = register.packet_of(id) else fail Refusal.gone
  saved = packet.pieces[packet.position_of(id)]
  if saved.status is :printed(_) { fail Refusal.in_print }
  if consent is some(given) and given != Consent(register, saved) { fail Refusal.consent_outdated }
  if unicode.trim(entry.title) != saved.title {
    check_titles([entry.title], beside: packet.pieces.filter(it => it.id != id))
  }

  corrected = piece_from(edit register, id, entry)
  has_same_people = saved.writer == corrected.writer
    and saved.translation?.translator == corrected.translation?.translator
  if not has_same_people and saved.translation?.permission is not none and consent is none {
    fail Refusal.consent_needed
  }

  translation = if has_same_people { saved.translation } else { corrected.translation }
  register.amend(id, piece => piece = Piece { ..corrected, translation, verdicts: piece.verdicts })
}

// Tries the correction on a copy, so that the editor isn't asked about one that would be refused.
pub fn needs_consent(take register: Register, id: PieceId, entry: Entry) -> Bool {
  correct_piece(edit register, id, entry) catch refusal { return refusal == :consent_needed }
  false
}

pub fn correct_packet(edit register: Register, id: PacketId, sender: Str, received_on: Date) {
  person = register.enroll(sender)
  edit packet = register.packet(id)
  packet.sender = person
  packet.received_on = received_on
}
