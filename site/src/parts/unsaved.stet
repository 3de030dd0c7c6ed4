// Asks before a link or Back takes someone away from a form that they've begun.
import router
import widgets/dialog { AlertDialog }

const question = "Leave without saving?"

pub view UnsavedGuard(is_on: Bool) {
  live leaving = router.hold_before_leaving(is_on, question)

  if @leaving.is_held {
    <AlertDialog aria-label={question} on.close={@leaving.cancel()}>
      <h2>{question}</h2>
      <p>"What you've typed here would be lost."</p>
      <footer>
        <button on.click={@leaving.go_on()}>"Leave"</button>
        <button class="primary" autofocus on.click={@leaving.cancel()}>"Stay"</button>
      </footer>
    </AlertDialog>
  }
}
