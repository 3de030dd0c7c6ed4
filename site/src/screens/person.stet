// One writer or translator, with all that they've sent.
import router
import ../parts/entry_fields { ContactFields }
import ../parts/form_dialog { FormDialog }
import ../parts/links { Byline, PieceLink }
import ../parts/piece_card { Placement, StatusBadge }
import ../rules/people { Person, PersonId }
import ../rules/spelling { looks_blank }
import ../store
import ../words
import ./layout { Layout, NotFound }

view PersonScreen(id: Int) at "/people/{id}" in Layout {
  if store.register.people.first_where(it => it.id == PersonId(id)) is some(person) {
    <Profile key={person.id} person={person}/>
  } else {
    <NotFound what="person"/>
  }
}

view Profile(person: Person) {
  var is_editing = false

  fn remove() {
    id = person.id
    if store.change("Removed {person.name}.", it => it.remove_person(id)) {
      router.replace("/people")
    }
  }

  <title>{person.name}</title>
  <header>
    <hgroup>
      <h1><bdi>{person.name}</bdi></h1>
      <p>
        if person.email.is_empty() { "No email address" } else { {person.email} }
        " · Letters in {person.language.label}"
      </p>
    </hgroup>
    <button on.click={@is_editing = true}>"Change details…"</button>
    if not store.register.has_work_by(person.id) { <button on.click={remove()}>"Remove"</button> }
  </header>
  <Works id={person.id}/>
  if @is_editing {
    <PersonDialog person={person} on.close={@is_editing = false}/>
  }
}

view Works(id: PersonId) {
  live pieces = store.register.pieces_where(piece => piece.people().has(id))

  if @pieces.is_empty() { <p class="empty">"No piece in the register is theirs."</p> }
  <ul class="list" id="works">
    for piece in @pieces {
      <li>
        <div>
          <PieceLink piece={piece}/>
          <small>"{words.kind(piece)} by " <Byline piece={piece}/></small>
          <Placement piece={piece}/>
        </div>
        <StatusBadge status={piece.status}/>
      </li>
    }
  </ul>
}

view PersonDialog(person: Person, on.close) {
  var draft = person

  fn save() {
    changed = Person { ..@draft, name: @draft.name.trim() }
    if store.change("Saved {changed.name}'s details.", it => it.update_person(changed)) {
      on.close()
    }
  }

  <FormDialog
    heading="Their details"
    saved={person}
    can_submit={not looks_blank(@draft.name)}
    on.submit={save()}
    on.close={on.close()}
  >
    <label>"Name" <input dir="auto" value={edit @draft.name}/></label>
    <ContactFields email={edit @draft.email} language={edit @draft.language}/>
  </FormDialog>
}
