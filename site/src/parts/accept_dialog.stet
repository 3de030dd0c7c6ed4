// Lays out every way to accept a piece, with when it would run and what each would cost.
import time { YearMonth }
import ../rules/dates { month_text }
import ../rules/forecast { Choice, accept, choices }
import ../rules/pieces { Piece }
import ../store
import ../words
import ./forecast_dialog { ChoiceButton, Consequences, ForecastDialog, Likely }
import ./links { Byline }
import ./other_tabs { terms_watch }

pub view AcceptDialog(piece: Piece, is_answered: Bool, on.close) {
  var is_new = piece.status is not :accepted(_)
  var promised_by: YearMonth? = piece.promised_by()
  live offered = choices(store.outlook, piece)
  live chosen = @offered.first_where(it => it.promised_by == @promised_by) else @offered[0]
  live terms = terms_watch([piece])
  live is_risky = @chosen.forecast.breaks_own_promise() or not @chosen.threats().is_empty()

  fn confirm() {
    (id, month) = (piece.id, @chosen.promised_by)
    verb = if @is_new { "Accepted" } else { "Changed the promise for" }
    if store.change("{verb} “{piece.title}”.", it => accept(edit it, id, month)) { on.close() }
  }

  <ForecastDialog
    label="When it would run"
    choices_label="Promise"
    chosen={@chosen.promised_by}
    verb={if @is_new { "Accept" } else { "Save" }}
    is_risky={@is_risky}
    is_outdated={@terms.has_changed}
    on.submit={confirm()}
    on.close={on.close()}
  >
    <hgroup>
      <h2>"When would “" <bdi>{piece.title}</bdi> "” run?"</h2>
      <p>"{words.kind(piece)} by " <Byline piece={piece}/></p>
    </hgroup>
    if piece.lacks_permission() {
      <p class="alert warning">
        "This translation stays out of every issue until its permission is recorded. "
        "The dates below suppose that it came today."
      </p>
    }
    if is_answered {
      <p class="alert">
        "The letter has gone, so you'll need to tell the writer about a new date."
      </p>
    }
    view choices() {
      for choice in @offered {
        <PromiseButton
          choice={choice}
          is_chosen={choice.promised_by == @chosen.promised_by}
          on.pick={@promised_by = choice.promised_by}
        />
      }
    }
    view outcome() {
      <Likely prospect={@chosen.forecast.prospect} is_late={@chosen.forecast.breaks_own_promise()}/>
      <Consequences shifts={@chosen.forecast.shifts} if_permitted={@chosen.threats_if_permitted}/>
    }
  </ForecastDialog>
}

view PromiseButton(choice: Choice, is_chosen: Bool, on.pick) {
  forecast = choice.forecast

  <ChoiceButton
    name={choice.promised_by.map(month => "Promise by {month_text(month)}") else "Promise no date"}
    objection={if forecast.breaks_own_promise() { "Can't be kept" } else { none }}
    threats={choice.threats().size}
    has_place={forecast.prospect is :runs(_)}
    moves={forecast.shifts.size}
    checked={is_chosen}
    on.change={on.pick()}
  />
}
