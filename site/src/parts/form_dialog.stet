// A small form over the page. Neither Back nor a stray click throws away what's been typed.
import widgets/dialog { AlertDialog }
import ./other_tabs { OutdatedAlert }
import ./unsaved { UnsavedGuard }

// `saved` is what the register now has for all that the form relies on. If another tab changes
// that, saving would undo its work, so the form can then only be read and closed.
pub view FormDialog<T: Equal + Copy + Owned>(
  heading: Str,
  saved: T,
  submit_label: Str = "Save",
  can_submit: Bool = true,
  children: view(),
  on.submit,
  on.close,
) {
  var is_begun = false
  var opened_with = saved
  live is_outdated = saved != @opened_with

  <AlertDialog aria-label={heading} on.close={on.close()}>
    <form on.input={@is_begun = true} on.submit={on.submit()}>
      <h2>{heading}</h2>
      children()
      if @is_outdated { <OutdatedAlert/> }
      <footer>
        <button type="button" on.click={on.close()}>"Cancel"</button>
        <button class="primary" disabled={@is_outdated or not can_submit}>{submit_label}</button>
      </footer>
    </form>
  </AlertDialog>
  <UnsavedGuard is_on={@is_begun}/>
}
