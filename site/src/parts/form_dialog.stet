// A small form over the page. A stray click outside it doesn't throw away what's been typed.
import widgets/dialog { AlertDialog }

pub view FormDialog(
  heading: Str,
  submit_label: Str = "Save",
  can_submit: Bool = true,
  children: view(),
  on.submit,
  on.close,
) {
  <AlertDialog aria-label={heading} on.close={on.close()}>
    <form on.submit={on.submit()}>
      <h2>{heading}</h2>
      children()
      <footer>
        <button type="button" on.click={on.close()}>"Cancel"</button>
        <button class="primary" disabled={not can_submit}>{submit_label}</button>
      </footer>
    </form>
  </AlertDialog>
}
