// The fields that describe a piece and its people, for the forms that enter or correct one.
import text_search
import widgets/combobox { Combobox }
import ../rules/intake { Entry }
import ../rules/people { Language }
import ../rules/pieces { Genre, Pages }
import ../rules/spelling { looks_blank, person_key }
import ../store

pub data PieceDraft { title: Text = "", genre: Genre = :poetry, pages: Pages? = 1 }

// Returns none until the draft and its writer have been filled in.
pub fn PieceDraft.entry(self, writer: Str, translator: Str) -> Entry? {
  if looks_blank(@title) or looks_blank(writer) { return none }
  Entry { title: @title, genre: @genre, pages: try @pages, writer, translator }
}

// `suffix` tells a screen reader which of several pieces the fields are for.
pub view PieceFields(edit draft: PieceDraft, suffix: Str = "") {
  <div class="piece-fields">
    <label>"Title" <input dir="auto" aria-label="Title{suffix}" value={edit @draft.title}/></label>
    <label>
      "Genre"
      <select aria-label="Genre{suffix}" value={edit @draft.genre}>
        for genre in Genre.all { <option value={genre.name}>{genre.label}</option> }
      </select>
    </label>
    <label>
      "Pages"
      <input
        inputmode="numeric"
        aria-label="Pages{suffix}"
        required={not looks_blank(@draft.title)}
        value={edit @draft.pages}
      />
    </label>
  </div>
}

// Suggests people who are already in the register, since the limit on appearances would miss a
// writer who'd been entered under two spellings.
pub view NameField(label: Str, edit name: Text, hint: Str = "") {
  live typed = person_key(@name)
  live known = store.register.people
    .map(it => it.name)
    .filter(it => text_search.contains(person_key(it), @typed))

  <label>
    {label}
    <Combobox
      dir="auto"
      aria-label={label}
      text={@name}
      options={@known[..min(@known.size, 8)]}
      no_options=""
      on.input={@name = value}
      on.pick={@name = value}
    >
      view row(suggestion) { <bdi>{suggestion}</bdi> }
    </Combobox>
    <small>
      if looks_blank(@name) {
        {hint}
      } else if store.register.person_named(@name) is none {
        "New to the register"
      } else {
        "Already in the register"
      }
    </small>
  </label>
}

pub view AuthorFields(edit writer: Text, edit translator: Text) {
  <div class="fields">
    <NameField label="Writer" name={edit @writer} hint="The author of the original"/>
    <NameField label="Translator" name={edit @translator} hint="Only for a translation"/>
  </div>
}

pub view ContactFields(edit email: Text, edit language: Language) {
  <div class="fields">
    <label>"Email address" <input type="email" value={edit @email}/></label>
    <label>
      "Language of letters"
      <select value={edit @language}>
        for choice in Language.all { <option value={choice.name}>{choice.label}</option> }
      </select>
    </label>
  </div>
}
