// A dialog with some choices on one side, and on the other what the chosen one would do.
import time { YearMonth }
import widgets/dialog { Dialog }
import ../rules/dates { month_text }
import ../rules/prospects { Prospect }
import ../rules/shifts { Shift }
import ../store
import ../words
import ./links { Byline }
import ./other_tabs { OutdatedAlert }

// `children` come above the two sides. The dialog `is_outdated` if another tab has changed what it
// would save, and can then only be read and closed.
pub view ForecastDialog(
  label: Str,
  choices_label: Str,
  chosen: YearMonth?,
  verb: Str,
  is_risky: Bool,
  is_outdated: Bool,
  can_submit: Bool,
  children: view(),
  choices: view(),
  outcome: view(),
  on.submit,
  on.close,
) {
  <Dialog class="roomy" aria-label={label} on.close={on.close()}>
    <form on.submit={on.submit()}>
      children()
      <div class="sides">
        <div class="side">
          <div class="choices" role="radiogroup" aria-label={choices_label}>choices()</div>
          <More/>
        </div>
        // The key starts each outcome at its top, where the threats are.
        <div aria-live="polite">
          <div class="side" key={chosen}><div class="outcome">outcome()</div><More/></div>
        </div>
      </div>
      if is_outdated { <OutdatedAlert/> }
      <footer>
        <button type="button" on.click={on.close()}>"Cancel"</button>
        <button
          class={if is_risky { "danger" } else { "primary" }}
          disabled={is_outdated or not can_submit}
        >
          {verb}
          if is_risky { " anyway" }
        </button>
      </footer>
    </form>
    <More/>
  </Dialog>
}

// The styles show this only while the box that it ends has more below.
view More() {
  <div class="more" aria-hidden="true">"Scroll for more"</div>
}

// An `objection` is about the piece itself, and is shown in place of the cost to others.
pub view ChoiceButton(
  name: Str,
  objection: Text?,
  threats: Size,
  has_place: Bool,
  moves: Size,
  ...input,
) {
  <label class="choice">
    <input type="radio" name="choice" aria-label={name} .../>
    <span>
      <b>{name}</b>
      if objection is some(text) {
        <small class="danger">{text}</small>
      } else if threats > 0 {
        <small class="danger">"Threatens {threats.with_noun("promise", "promises")}"</small>
      } else if not has_place {
        <small class="warning">"Finds no place"</small>
      } else if moves == 0 {
        <small class="success">"Moves nothing else"</small>
      } else {
        <small class="warning">"Moves {moves.with_noun("piece", "pieces")}"</small>
      }
    </span>
  </label>
}

pub view Likely(prospect: Prospect, is_late: Bool) {
  <p id="likely">
    if prospect is :runs(slot) {
      <strong>{words.placement(prospect)}</strong>
      "A wait of {words.wait(store.this_month, slot.month)}"
      if is_late { ", which is later than promised" }
    } else {
      <strong>"In no planned issue"</strong>
      {words.placement(prospect)}
    }
  </p>
}

// What a choice would do to the rest of the backlog.
pub view Consequences(shifts: [Shift], if_permitted: [Shift], meanwhile: [Shift] = []) {
  threats = shifts.filter(it => it.breaks_promise())
  others = shifts.filter(it => not it.breaks_promise())
  standing = store.outlook.threatened()

  if threats.is_empty() and meanwhile.is_empty() and if_permitted.is_empty() {
    <p class="success">"This threatens no other promise."</p>
  }
  <Shifts id="threats" heading="Promises that this would threaten" shifts={threats}/>
  <Shifts id="meanwhile" heading="Until the permission comes" shifts={meanwhile}/>
  <Shifts id="if-permitted" heading="If the missing permissions come" shifts={if_permitted}/>
  <Shifts id="moves" heading="Other pieces that would move" shifts={others}/>
  if not standing.is_empty() {
    <p id="standing" class="muted">"Already threatened: {words.titles(standing)}"</p>
  }
}

pub view Shifts(heading: Str, shifts: [Shift], ...div) {
  if shifts.is_empty() { return }

  <div ...>
    <h3>"{heading} ({shifts.size})"</h3>
    <ul class="list">
      for shift in shifts key shift.piece.id {
        <li>
          <div>
            <span class="title"><bdi>{shift.piece.title}</bdi></span>
            <small>
              <Byline piece={shift.piece}/>
              if shift.piece.promised_by() is some(month) { " · promised by {month_text(month)}" }
            </small>
            <small class.danger={shift.breaks_promise()}>
              "{words.placement(shift.from)} → {words.placement(shift.to)}"
            </small>
          </div>
        </li>
      }
    </ul>
  </div>
}
