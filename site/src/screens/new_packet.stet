// The form for a packet that has just arrived.
import router
import time { Date }
import ../parts/entry_fields { AuthorFields, ContactFields, PieceDraft, PieceFields }
import ../parts/unsaved { UnsavedGuard }
import ../rules/intake
import ../rules/people { Language, Person }
import ../rules/spelling { looks_blank }
import ../store
import ./layout { Layout }

view NewPacket() at "/packets/new" in Layout {
  var is_begun = false
  var writer = ""
  var translator = ""
  var is_from_translator = true
  var email = ""
  var language = Language.english
  var received_on: Date? = store.today
  var drafts: List<PieceDraft> = [PieceDraft {}]
  live sender = if @is_from_translator and not looks_blank(@translator) {
    @translator
  } else {
    @writer
  }

  live is_new_sender = store.register.person_named(@sender) is none
  live titled = @drafts.filter(draft => not looks_blank(draft.title))

  // There's always a blank row for the next piece, and blank rows aren't logged.
  task keep_a_blank_row {
    restart on @drafts

    if @drafts.last() is some(last) and not looks_blank(last.title) { @drafts.push(PieceDraft {}) }
  }

  fn log_it() {
    entries = @titled.filter_map(draft => draft.entry(@writer, @translator))
    if entries.size < @titled.size { return }
    day = @received_on else return
    (name, is_new, address, letters_in) = (@sender, @is_new_sender, @email, @language)
    is_logged = store.change("Logged a packet from {name.trim()}.", it => {
      _ = intake.log_packet(edit it, name, day, entries)
      if is_new and it.person_named(name) is some(person) {
        it.update_person(Person { ..person, email: address, language: letters_in })
      }
    })

    if is_logged and store.register.packets.last() is some(packet) {
      router.replace("/packets/{Int(packet.id)}")
    }
  }

  <title>"Log a packet"</title>
  <h1>"Log a packet"</h1>
  <form class="card" style.max-width="42rem" on.input={@is_begun = true} on.submit={log_it()}>
    <AuthorFields writer={edit @writer} translator={edit @translator}/>
    if not looks_blank(@translator) {
      <label>
        <input type="checkbox" checked={edit @is_from_translator}/>
        "The letter goes to the translator"
      </label>
    }
    if @is_new_sender {
      <ContactFields email={edit @email} language={edit @language}/>
    }
    <label>
      "Received on" <input type="date" required max="{store.today}" value={edit @received_on}/>
    </label>
    <h2>"Pieces"</h2>
    for i in 0..@drafts.size { <PieceFields draft={edit @drafts[i]} suffix=" {i + 1}"/> }
    <footer>
      <a class="button" href="/packets">"Cancel"</a>
      <button class="primary" disabled={looks_blank(@writer) or @titled.is_empty()}>
        "Log {@titled.size.with_noun("piece", "pieces")}"
      </button>
    </footer>
  </form>
  <UnsavedGuard is_on={@is_begun}/>
}
