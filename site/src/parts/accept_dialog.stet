// Lays out every way to accept a piece, with when it would run and what each would cost.
import ../rules/accepting { accept }
import ../rules/dates { month_text }
import ../rules/forecast { Choice, choices }
import ../rules/identities { PromiseIdentity }
import ../rules/pieces { Piece }
import ../store
import ../words
import ./forecast_dialog { ChoiceButton, Consequences, ForecastDialog, Likely }
import ./links { Byline }
import ./other_tabs { decision_watch, selection_among }

pub view AcceptDialog(piece: Piece, is_answered: Bool, on.close) {
  var is_new = piece.status is not :accepted(_)
  live decision = decision_watch([piece])
  live offered = choices(store.outlook, piece)
  live selection = selection_among(
    @offered.map(it => PromiseIdentity(store.outlook, it.promised_by)),
    start: PromiseIdentity(store.outlook, piece.promised_by()),
  )
  live chosen: Choice? = @selection.position.map(at => @offered[at])
  live is_risky =
    @chosen is some(it) and (it.forecast.breaks_own_promise() or not it.threats().is_empty())

  fn confirm() {
    choice = @chosen else return
    (id, month) = (piece.id, choice.promised_by)
    verb = if @is_new { "Accepted" } else { "Changed the promise for" }
    if store.change("{verb} “{piece.title}”.", it => accept(edit it, id, month)) { on.close() }
  }

  <ForecastDialog
    label="When it would run"
    choices_label="Promise"
    chosen={@chosen?.promised_by}
    verb={if @is_new { "Accept" } else { "Save" }}
    is_risky={@is_risky}
    is_outdated={@decision.has_changed}
    can_submit={@chosen is not none}
    on.submit={confirm()}
    on.close={on.close()}
  >
    <hgroup>
      <h2>"When would “" <bdi>{piece.title}</bdi> "” run?"</h2>
      <p>"{words.kind(piece)} by " <Byline piece={piece}/></p>
    </hgroup>
    if piece.lacks_permission() {
      <p class="alert warning">
        "This translation stays out of every issue until its permission is recorded. "
        "The dates below suppose that it came today."
      </p>
    }
    if is_answered {
      <p class="alert">
        "The letter has gone, so you'll need to tell the writer about a new date."
      </p>
    }
    view choices() {
      for at, choice in @offered {
        <PromiseButton
          choice={choice}
          is_chosen={at == @selection.position}
          on.pick={@selection.choose(PromiseIdentity(store.outlook, choice.promised_by))}
        />
      }
    }
    view outcome() {
      if @chosen is some(choice) {
        <Likely prospect={choice.forecast.prospect} is_late={choice.forecast.breaks_own_promise()}/>
        <Consequences shifts={choice.forecast.shifts} if_permitted={choice.threats_if_permitted}/>
      } else {
        <p class="alert warning">
          "The issue for the month that you chose has gone, moved or changed. Choose again."
        </p>
      }
    }
  </ForecastDialog>
}

view PromiseButton(choice: Choice, is_chosen: Bool, on.pick) {
  forecast = choice.forecast

  <ChoiceButton
    name={choice.promised_by.map(month => "Promise by {month_text(month)}") else "Promise no date"}
    objection={if forecast.breaks_own_promise() { "Can't be kept" } else { none }}
    threats={choice.threats().size}
    has_place={forecast.prospect is :runs(_)}
    moves={forecast.shifts.size}
    checked={is_chosen}
    on.change={on.pick()}
  />
}
