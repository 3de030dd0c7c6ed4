// The magazine's names, its readers and its limit on appearances.
import widgets/combobox { MultiSelect, Option }
import ../parts/other_tabs { record_watch }
import ../parts/safekeeping { Safekeeping }
import ../parts/unsaved { UnsavedGuard }
import ../rules/issues { WriterLimit }
import ../rules/register { Masthead }
import ../rules/schedule { IssueNumber }
import ../rules/spelling { looks_blank }
import ../store
import ../words
import ./layout { Layout }

data Settings {
  masthead: Masthead,
  readers: List<Text>,
  limit: WriterLimit,
  first_number: IssueNumber,
}

view SettingsScreen() at "/settings" in Layout {
  live saved = Settings {
    masthead: store.register.masthead,
    readers: store.register.readers,
    limit: store.register.limit,
    first_number: store.register.schedule.first_number,
  }

  <title>"Settings"</title>
  <h1>"Settings"</h1>
  <div class="spread">
    <SettingsForm saved={@saved}/>
    <Safekeeping/>
  </div>
}

fn save(settings: Settings) {
  store.change("Saved the settings.", it => {
    it.masthead = settings.masthead
    it.readers = settings.readers
    it.limit = settings.limit
    it.schedule.first_number = settings.first_number
  })
}

view SettingsForm(saved: Settings) {
  var draft = saved
  live record = record_watch(saved)
  live is_outdated = @record.has_changed and saved != @draft

  fn start_over() {
    @draft = saved
    @record.start_over()
  }

  // The form follows Undo and other tabs, unless that would throw away what's been typed.
  task follow_what_is_saved {
    restart on saved

    if @draft == @record.opened_with or @draft == saved { start_over() }
  }

  <form class="card" on.submit={save(@draft)}>
    <h2>"The magazine"</h2>
    <MastheadFields masthead={edit @draft.masthead}/>
    <div>
      <label for="readers">"Readers"</label>
      <MultiSelect
        id="readers"
        allows_custom={true}
        options={[]}
        chosen={@draft.readers.map(name => Option { value: name, label: name })}
        on.change={@draft.readers = value.map(option => option.value)}
      />
    </div>
    <label>
      "Number of the first issue on record"
      <input type="number" required min="0" value={edit @draft.first_number}/>
    </label>
    <h2>"How often one writer appears"</h2>
    <div class="fields">
      <label>
        "Most pieces in one issue"
        <input type="number" required min="1" value={edit @draft.limit.pieces_per_issue}/>
      </label>
      <label>
        "Issues to sit out afterward"
        <input type="number" required min="0" value={edit @draft.limit.issues_off}/>
      </label>
    </div>
    <p class="muted">{words.limit(@draft.limit)}</p>
    if @is_outdated {
      <p class="alert warning" role="alert">
        <span>
          "The saved settings have changed since you began. Copy anything that you need, and "
          <button type="button" class="link" on.click={start_over()}>"start over"</button>
          "."
        </span>
      </p>
    }
    <footer>
      <button
        class="primary"
        disabled={@draft == saved or @is_outdated or looks_blank(@draft.masthead.english.magazine)}
      >
        "Save"
      </button>
    </footer>
  </form>
  <UnsavedGuard is_on={@draft != saved}/>
}

view MastheadFields(edit masthead: Masthead) {
  <div class="fields">
    <label>"Name" <input dir="auto" value={edit @masthead.english.magazine}/></label>
    <label>"Name in Hebrew" <input dir="rtl" value={edit @masthead.hebrew.magazine}/></label>
  </div>
  <div class="fields">
    <label>"Editor" <input dir="auto" value={edit @masthead.english.editor}/></label>
    <label>"Editor in Hebrew" <input dir="rtl" value={edit @masthead.hebrew.editor}/></label>
  </div>
}
