// Lays out every way to accept a piece, with when it would run and what each would cost.
import time { YearMonth }
import widgets/dialog { Dialog }
import ../rules/dates { month_text }
import ../rules/forecast { Choice, Shift, accept, choices }
import ../rules/pieces { Piece }
import ../store
import ../words
import ./links { Byline }

pub view AcceptDialog(piece: Piece, is_answered: Bool, on.close) {
  var promised_by: YearMonth? = piece.promised_by()
  live offered = choices(store.outlook, piece)
  live chosen = @offered.first_where(it => it.promised_by == @promised_by) else @offered[0]
  live is_new = piece.status is not :accepted(_)
  live is_risky = @chosen.forecast.breaks_own_promise() or not @chosen.threats().is_empty()

  fn confirm() {
    (id, month) = (piece.id, @chosen.promised_by)
    verb = if @is_new { "Accepted" } else { "Changed the promise for" }
    if store.change("{verb} “{piece.title}”.", it => accept(edit it, id, month)) { on.close() }
  }

  <Dialog class="roomy" aria-label="When it would run" on.close={on.close()}>
    <form on.submit={confirm()}>
      <hgroup>
        <h2>"When would “" <bdi>{piece.title}</bdi> "” run?"</h2>
        <p>"{words.kind(piece)} by " <Byline piece={piece}/></p>
      </hgroup>
      if piece.lacks_permission() {
        <p class="alert warning">
          "This translation stays out of every issue until its permission is recorded. "
          "The dates below suppose that it came today."
        </p>
      }
      if is_answered {
        <p class="alert">
          "The letter has gone, so you'll need to tell the writer about a new date."
        </p>
      }
      <div class="sides">
        <div class="side">
          <div class="choices" role="radiogroup" aria-label="Promise">
            for choice in @offered {
              <ChoiceButton
                choice={choice}
                is_chosen={choice.promised_by == @chosen.promised_by}
                on.pick={@promised_by = choice.promised_by}
              />
            }
          </div>
          <More/>
        </div>
        // The key starts each outcome at its top, where the threats are.
        <div aria-live="polite">
          <div class="side" key={@chosen.promised_by}><Outcome choice={@chosen}/><More/></div>
        </div>
      </div>
      <footer>
        <button type="button" on.click={on.close()}>"Cancel"</button>
        <button class={if @is_risky { "danger" } else { "primary" }}>
          if @is_new { "Accept" } else { "Save" }
          if @is_risky { " anyway" }
        </button>
      </footer>
    </form>
    <More/>
  </Dialog>
}

// The styles show this only while the box that it ends has more below.
view More() {
  <div class="more" aria-hidden="true">"Scroll for more"</div>
}

view ChoiceButton(choice: Choice, is_chosen: Bool, on.pick) {
  forecast = choice.forecast
  name = choice.promised_by.map(month => "Promise by {month_text(month)}") else "Promise no date"
  threats = choice.threats().size

  <label class="choice">
    <input type="radio" name="promise" aria-label={name} checked={is_chosen} on.change={on.pick()}/>
    <span>
      <b>{name}</b>
      if forecast.breaks_own_promise() {
        <small class="danger">"Can't be kept"</small>
      } else if threats > 0 {
        <small class="danger">"Threatens {threats.with_noun("promise", "promises")}"</small>
      } else if forecast.prospect is not :runs(_) {
        <small class="warning">"Finds no place"</small>
      } else if forecast.shifts.is_empty() {
        <small class="success">"Moves nothing else"</small>
      } else {
        <small class="warning">"Moves {forecast.shifts.size.with_noun("piece", "pieces")}"</small>
      }
    </span>
  </label>
}

view Outcome(choice: Choice) {
  forecast = choice.forecast
  others = forecast.shifts.filter(it => not it.breaks_promise())

  <div class="outcome">
    <p id="likely">
      if forecast.prospect is :runs(slot) {
        <strong>{words.placement(forecast.prospect)}</strong>
        "A wait of {words.wait(store.this_month, slot.month)}"
        if forecast.breaks_own_promise() { ", which is later than promised" }
      } else {
        <strong>"In no planned issue"</strong>
        {words.placement(forecast.prospect)}
      }
    </p>
    if choice.threats().is_empty() { <p class="success">"This threatens no other promise."</p> }
    <Shifts id="threats" heading="Promises that this would threaten" shifts={forecast.threats()}/>
    <Shifts
      id="if-permitted"
      heading="If the missing permissions come"
      shifts={choice.threats_if_permitted}
    />
    <Shifts id="moves" heading="Other pieces that would move" shifts={others}/>
    standing = store.outlook.threatened()
    if not standing.is_empty() {
      <p id="standing" class="muted">"Already threatened: {words.titles(standing)}"</p>
    }
  </div>
}

view Shifts(heading: Str, shifts: [Shift], ...div) {
  if shifts.is_empty() { return }

  <div ...>
    <h3>"{heading} ({shifts.size})"</h3>
    <ul class="list">
      for shift in shifts key shift.piece.id {
        <li>
          <div>
            <span class="title"><bdi>{shift.piece.title}</bdi></span>
            <small>
              <Byline piece={shift.piece}/>
              if shift.piece.promised_by() is some(month) { " · promised by {month_text(month)}" }
            </small>
            <small class.danger={shift.breaks_promise()}>
              "{words.placement(shift.from)} → {words.placement(shift.to)}"
            </small>
          </div>
        </li>
      }
    </ul>
  </div>
}
