// Composes the one letter that answers a packet. What it has to say is settled here, and
// wording.stet has the sentences.
import ./packets { Packet }
import ./people { Language, Person }
import ./pieces { Piece, Status }
import ./wording { Signature }

pub type Answer = accepted | declined | withdrawn

table answer_for(status: Status) -> Answer? {
  :reading                    => none
  :accepted(_) or :printed(_) => :accepted
  :declined                   => :declined
  :withdrawn                  => :withdrawn
}

// The pieces of a packet that get the same answer.
pub data Section { answer: Answer, pieces: List<Piece> }

fn section_of(packet: Packet, answer: Answer) -> Section {
  Section { answer, pieces: packet.pieces.filter(piece => answer_for(piece.status) == answer) }
}

fn sections_of(packet: Packet) -> List<Section>? {
  claim (result is none) == any piece in packet.pieces { piece.status == :reading }

  // The letter accounts for every piece in the packet exactly once, and for no other.
  claim if result is some(sections) {
    every piece: Piece {
      sections.sum(section => section.pieces.count_of(piece)) == packet.pieces.count_of(piece)
    }
  }

  // Nobody is given the wrong news about a piece.
  claim if result is some(sections) {
    every section in sections {
      every piece in section.pieces {
        match section.answer {
          :accepted => piece.status is :accepted(_) | :printed(_)
          :declined => piece.status == :declined
          :withdrawn => piece.status == :withdrawn
        }
      }
    }
  }

  if packet.stage() == :reading { return none }
  [section_of(packet, :accepted), section_of(packet, :declined), section_of(packet, :withdrawn)]
}

// A paragraph with an answer's heading and a line for each of these pieces, if there are any.
spec fn listing(language: Language, answer: Answer, pieces: [Piece]) -> [u8] {
  if pieces.size == 0 { [] } else { "\n\n".bytes + wording.headed_list(language, answer, pieces) }
}

// The whole text of a packet's letter. Each piece has one line, under the heading for its answer.
pub spec fn letter_text(packet: Packet, recipient: Person, signature: Signature) -> [u8] {
  language = recipient.language
  note = if packet.note.is_blank() { [] } else { "\n\n".bytes + packet.note.trim() }
  "{wording.greeting(language, recipient.name)}\n\n".bytes
    + wording.thanks(language, signature.magazine, packet.received_on).bytes
    + listing(
      language,
      :accepted,
      packet.pieces.filter(it => it.status is :accepted(_) | :printed(_)),
    )
    + listing(language, :declined, packet.pieces.filter(it => it.status == :declined))
    + listing(language, :withdrawn, packet.pieces.filter(it => it.status == :withdrawn))
    + note
    + "\n\n{wording.farewell(language, signature)}".bytes
}

// Returns none while any piece is undecided.
pub fn compose(packet: Packet, recipient: Person, signature: Signature) -> Text? {
  claim (result is none) == any piece in packet.pieces { piece.status == :reading }
  claim if result is some(text) { text.bytes == letter_text(packet, recipient, signature) }

  language = recipient.language
  var text = wording.greeting(language, recipient.name)
  text.add("\n\n{wording.thanks(language, signature.magazine, packet.received_on)}")
  sections = try sections_of(packet)
  spec opening = text.bytes
  for at, section in sections {
    invariant text.bytes
      == opening + sections[..at].flat_map(it => listing(language, it.answer, it.pieces))

    if not section.pieces.is_empty() { text.add("\n\n{wording.section(language, section)}") }
  }

  // The three sections are the three listings in `letter_text`.
  prove sections.size == 3
  prove text.bytes
    == opening
      + listing(language, :accepted, sections[0].pieces)
      + listing(language, :declined, sections[1].pieces)
      + listing(language, :withdrawn, sections[2].pieces)
  prove sections[0].pieces == packet.pieces.filter(it => it.status is :accepted(_) | :printed(_))
  prove sections[1].pieces == packet.pieces.filter(it => it.status == :declined)
  prove sections[2].pieces == packet.pieces.filter(it => it.status == :withdrawn)
  if not packet.note.is_blank() { text.add("\n\n{packet.note.trim()}") }
  text.add("\n\n{wording.farewell(language, signature)}")
  text
}
