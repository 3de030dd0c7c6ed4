// Forms for putting right what was logged.
import time { Date }
import ../rules/intake { Consent }
import ../rules/packets { Packet }
import ../rules/pieces { Piece }
import ../rules/spelling { looks_blank }
import ../store
import ./asking { asking_first }
import ./entry_fields { AuthorFields, NameField, PieceDraft, PieceFields }
import ./form_dialog { FormDialog }

pub view CorrectPieceDialog(piece: Piece, on.close) {
  live deeds = asking_first(on.done: on.close())

  fn save(entry: intake.Entry) {
    needs_consent = intake.needs_consent(store.register, piece.id, entry)
    consent: Consent? = if needs_consent { Consent(store.register, piece) } else { none }
    @deeds.attempt(:correct_piece(piece.id, entry, consent))
  }

  start = PieceDraft { title: piece.title, genre: piece.genre, pages: piece.pages }

  <EntryDialog
    key={piece.id}
    heading="Correct the piece"
    start={start}
    people_of={piece}
    on.save={save(value)}
    on.close={on.close()}
  />
}

pub view AddPieceDialog(packet: Packet, on.close) {
  fn save(entry: intake.Entry) {
    id = packet.id
    if store.change("Added “{entry.title}”.", it => intake.add_piece(edit it, id, entry)) {
      on.close()
    }
  }

  <EntryDialog
    key={packet.id}
    heading="Add a piece"
    start={PieceDraft {}}
    people_of={packet.pieces[0]}
    on.save={save(value)}
    on.close={on.close()}
  />
}

view EntryDialog(
  heading: Str,
  start: PieceDraft,
  people_of: Piece,
  on.save: intake.Entry,
  on.close,
) {
  live saved_writer = store.name_of(people_of.writer)
  live saved_translator = people_of.translation.map(it => store.name_of(it.translator)) else ""
  var draft = start
  var writer = @saved_writer
  var translator = @saved_translator
  live entry = @draft.entry(@writer, @translator)

  <FormDialog
    heading={heading}
    saved={(start, @saved_writer, @saved_translator)}
    can_submit={@entry is not none}
    on.submit={on.save(@entry else return)}
    on.close={on.close()}
  >
    <PieceFields draft={edit @draft}/>
    <AuthorFields writer={edit @writer} translator={edit @translator}/>
  </FormDialog>
}

pub view CorrectPacketDialog(packet: Packet, on.close) {
  var sender = store.name_of(packet.sender)
  var received_on: Date? = packet.received_on

  fn save() {
    (id, name, day) = (packet.id, @sender, @received_on else return)
    if store.change("Corrected the packet.", it => intake.correct_packet(edit it, id, name, day)) {
      on.close()
    }
  }

  <FormDialog
    heading="Correct the packet"
    saved={(store.name_of(packet.sender), packet.received_on)}
    can_submit={not looks_blank(@sender)}
    on.submit={save()}
    on.close={on.close()}
  >
    <NameField label="From" name={edit @sender} hint="Whoever gets the letter"/>
    <label>
      "Received on" <input type="date" required max="{store.today}" value={edit @received_on}/>
    </label>
  </FormDialog>
}
