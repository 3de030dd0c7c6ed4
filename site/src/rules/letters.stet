// Composes the one letter that answers a packet. What it has to say is settled here, and
// wording.stet has the sentences.
import ./packets { Packet }
import ./people { Person }
import ./pieces { Piece, Status }
import ./wording { Signature }

pub type Answer = accepted | declined | withdrawn

table answer_for(status: Status) -> Answer? {
  :reading                    => none
  :accepted(_) or :printed(_) => :accepted
  :declined                   => :declined
  :withdrawn                  => :withdrawn
}

// The pieces of a packet that get the same answer.
pub data Section { answer: Answer, pieces: List<Piece> }

fn section_of(packet: Packet, answer: Answer) -> Section {
  Section { answer, pieces: packet.pieces.filter(piece => answer_for(piece.status) == answer) }
}

fn sections_of(packet: Packet) -> List<Section>? {
  claim (result is none) == any piece in packet.pieces { piece.status == :reading }

  // The letter accounts for every piece in the packet exactly once, and for no other.
  claim if result is some(sections) {
    every piece: Piece {
      sections.sum(section => section.pieces.count_of(piece)) == packet.pieces.count_of(piece)
    }
  }

  // Nobody is given the wrong news about a piece.
  claim if result is some(sections) {
    every section in sections {
      every piece in section.pieces {
        match section.answer {
          :accepted => piece.status is :accepted(_) | :printed(_)
          :declined => piece.status == :declined
          :withdrawn => piece.status == :withdrawn
        }
      }
    }
  }

  if packet.stage() == :reading { return none }
  [section_of(packet, :accepted), section_of(packet, :declined), section_of(packet, :withdrawn)]
}

// Returns none while any piece is undecided.
pub fn compose(packet: Packet, recipient: Person, signature: Signature) -> Text? {
  claim (result is none) == any piece in packet.pieces { piece.status == :reading }

  language = recipient.language
  var paragraphs: List<Text> = [
    wording.greeting(language, recipient.name),
    wording.thanks(language, signature.magazine, packet.received_on),
  ]
  for section in try sections_of(packet) {
    if not section.pieces.is_empty() { paragraphs.push(wording.section(language, section)) }
  }

  if not packet.note.is_blank() { paragraphs.push(packet.note.trim()) }
  paragraphs.push(wording.farewell(language, signature))
  paragraphs.join("\n\n")
}
