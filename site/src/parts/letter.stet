// A packet's letter: what it's waiting for, its draft, or the words that were sent.
import icons { Icon }
import widgets/toasts
import ../rules/dates { day_text }
import ../rules/packets { Packet, SentLetter }
import ../store
import ./form_dialog { FormDialog }

pub view Letter(packet: Packet) {
  <div class="stack letter" tabindex="-1">
    if packet.letter is some(sent) {
      <Sent packet={packet} sent={sent}/>
    } else if store.register.letter_for(packet) is some(text) {
      <Owed packet={packet} text={text}/>
    } else {
      <div class="unwritten">
        <Icon name={icons.hourglass}/>
        <p>"One letter will answer the whole packet. It's waiting for a decision on:"</p>
        for piece in packet.pieces if piece.status == :reading {
          <bdi class="title">{piece.title}</bdi>
        }
      </div>
    }
  </div>
}

view Owed(packet: Packet, text: Text) {
  var is_writing_note = false
  live recipient = store.register.person(packet.sender)

  fn mark_sent() {
    (id, today) = (packet.id, store.today)
    store.change("Marked the letter to {@recipient.name} as sent.", it => it.mark_sent(id, today))
  }

  <div class="row tools">
    <button class="small" on.click={copy_letter(text)}><Icon name={icons.clipboard}/>"Copy"</button>
    if not @recipient.email.is_empty() {
      subject = store.register.masthead.signature(@recipient.language).magazine
      <a
        class="button small"
        href="mailto:{@recipient.email}?subject={subject}&body={text.replace("\n", "\r\n")}"
      >
        <Icon name={icons.mail}/>"Email"
      </a>
    }
    <button class="small ghost" on.click={@is_writing_note = true}>"Personal note…"</button>
    <button
      class="small primary end"
      aria-label="Mark as sent to {@recipient.name}"
      on.click={mark_sent()}
    >
      "Mark as sent"
    </button>
  </div>
  for piece in store.outlook.threatened() if packet.pieces.has(piece) {
    <p class="alert warning">
      "The date that this letter promises for “{piece.title}” is already threatened."
    </p>
  }
  <div class="sheet" dir="auto">{text}</div>
  if @is_writing_note {
    <NoteDialog packet={packet} on.close={@is_writing_note = false}/>
  }
}

view Sent(packet: Packet, sent: SentLetter) {
  fn mark_unsent() {
    id = packet.id
    store.change("Marked the letter as not sent.", it => it.packet(id).mark_unsent())
  }

  <div class="row tools">
    <button class="small" on.click={copy_letter(sent.text)}>
      <Icon name={icons.clipboard}/>"Copy"
    </button>
    <button class="small ghost" on.click={mark_unsent()}>"It wasn't sent"</button>
    <span class="status success end">"Sent {day_text(sent.sent_on)}"</span>
  </div>
  <div class="sheet" dir="auto">{sent.text}</div>
}

view NoteDialog(packet: Packet, on.close) {
  var note = packet.note

  fn save() {
    (id, typed) = (packet.id, @note)
    if store.change("Saved your note.", it => it.packet(id).note = copy typed) { on.close() }
  }

  <FormDialog
    heading="A personal note"
    saved={packet.note}
    on.submit={save()}
    on.close={on.close()}
  >
    <label>
      "A paragraph to end the letter" <textarea dir="auto" rows="5" value={edit @note}></textarea>
    </label>
  </FormDialog>
}

action copy_letter(text: Text) {
  queue if running

  if await Clipboard.write(text) {
    toasts.show("Copied the letter.")
  } else {
    toasts.show("This browser wouldn't copy it. Select the letter, and copy that.", kind: :error)
  }
}
