// A small form over the page. Neither Back nor a stray click throws away what's been typed.
import widgets/dialog { AlertDialog }
import ./other_tabs { OutdatedAlert, record_watch }
import ./unsaved { UnsavedGuard }

// `saved` and `has_gone` are as for `record_watch`. Once another tab has changed the record, saving
// would undo its work, so the form can then only be read and closed.
pub view FormDialog<T: Equal + Copy + Owned>(
  heading: Str,
  saved: T,
  has_gone: Bool = false,
  submit_label: Str = "Save",
  can_submit: Bool = true,
  children: view(),
  on.submit,
  on.close,
) {
  var is_begun = false
  live record = record_watch(saved, has_gone: has_gone)

  <AlertDialog aria-label={heading} on.close={on.close()}>
    <form on.input={@is_begun = true} on.submit={on.submit()}>
      <h2>{heading}</h2>
      children()
      if @record.has_changed { <OutdatedAlert/> }
      <footer>
        <button type="button" on.click={on.close()}>"Cancel"</button>
        <button class="primary" disabled={@record.has_changed or not can_submit}>
          {submit_label}
        </button>
      </footer>
    </form>
  </AlertDialog>
  <UnsavedGuard is_on={@is_begun}/>
}
