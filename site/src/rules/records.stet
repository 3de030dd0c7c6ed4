// Each person's history with the magazine, counting what they wrote and what they translated.
import ./people { Person }
import ./pieces { Piece }
import ./register { Register }

pub data Record {
  person: Person,
  writes: Bool = false,
  translates: Bool = false,
  submitted: Int = 0,
  waiting: Int = 0,
  printed: Int = 0,
}

pub fn Record.role(self) -> Str {
  match (@writes, @translates) {
    (true, true) => "Writer and translator"
    (true, false) => "Writer"
    (false, true) => "Translator"
    (false, false) => "Correspondent"
  }
}

fn Record.count(edit self, piece: Piece) {
  if piece.writer == @person.id { @writes = true }
  if piece.translation?.translator == @person.id { @translates = true }
  @submitted += 1
  if piece.status is :accepted(_) { @waiting += 1 }
  if piece.status is :printed(_) { @printed += 1 }
}

pub fn records_of(register: Register) -> List<Record> {
  var records = Map.of(register.people, person => (person.id, Record { person }))
  for packet in register.packets {
    for piece in packet.pieces {
      for id in piece.people() {
        if edit records.get(id) is some(record) { record.count(piece) }
      }
    }
  }

  records.values()
}
