// Lays out every issue that a piece could be pinned to, with what each would cost.
import ../rules/dates { month_text }
import ../rules/identities { PinIdentity }
import ../rules/pieces { Piece, PieceId }
import ../rules/pin_forecast { PinChoice, pin_choices }
import ../rules/pins
import ../store
import ../words
import ./forecast_dialog { ChoiceButton, Consequences, ForecastDialog, Likely, Shifts }
import ./links { Byline }
import ./other_tabs { decision_watch, selection_among }

// It closes if another tab takes the piece out of the backlog.
pub view PinDialog(id: PieceId, on.close) {
  live accepted: List<Piece> = store.register.packet_of(id)?.accepted_pieces() else []
  live piece: Piece? = @accepted.first_where(it => it.id == id)

  task close_when_gone {
    run while @piece is none

    on.close()
  }

  if @piece is some(piece) {
    <PinForm key={id} piece={piece} accepted={@accepted} on.close={on.close()}/>
  }
}

// `accepted` has all the accepted pieces of this one's packet.
view PinForm(piece: Piece, accepted: [Piece], on.close) {
  var is_for_packet = false
  live pieces = accepted.filter(it => @is_for_packet or it.id == piece.id)
  live offered = pin_choices(store.outlook, @pieces)
  live selection = selection_among(
    @offered.map(it => PinIdentity(store.register.schedule, it.month)),
    start: PinIdentity(store.register.schedule, piece.pin()?.month),
  )
  live chosen: PinChoice? = @selection.position.map(at => @offered[at])
  live own_decision = decision_watch([piece])
  live packet_decisions = decision_watch(accepted)
  live can_save = @chosen is some(choice) and choice.blocked().is_empty()

  fn save() {
    if not @can_save { return }
    (ids, to, titles) = (@pieces.map(it => it.id), @chosen?.month, words.titles(@pieces))
    notice = to.map(it => "Pinned {titles} to {month_text(it)}.") else "Unpinned {titles}."
    if store.change(notice, it => pins.pin(edit it, ids, to)) { on.close() }
  }

  held = @pieces.filter(it => it.lacks_permission())

  <ForecastDialog
    label="Pin to an issue"
    choices_label="Issue"
    chosen={@chosen?.month}
    verb={if @chosen is some(choice) and choice.month is none { "Save" } else { "Pin" }}
    is_risky={@can_save and @chosen is some(choice) and not choice.warnings().is_empty()}
    is_outdated={
      if @is_for_packet { @packet_decisions.has_changed } else { @own_decision.has_changed }
    }
    can_submit={@can_save}
    on.submit={save()}
    on.close={on.close()}
  >
    <hgroup>
      <h2>"Pin “" <bdi>{piece.title}</bdi> "” to an issue"</h2>
      <p>"{words.kind(piece)} by " <Byline piece={piece}/></p>
    </hgroup>
    if accepted.size > 1 {
      <label>
        <input type="checkbox" checked={edit @is_for_packet}/>
        "Apply to all {accepted.size} accepted pieces in this packet"
      </label>
    }
    if not held.is_empty() {
      <p class="alert warning">
        "No issue takes {words.titles(held)} until permission is recorded, even with a pin. "
        "The dates below suppose that it came today."
      </p>
    }
    view choices() {
      for at, choice in @offered {
        <ChoiceButton
          name={name_of(choice)}
          objection={objection_to(choice)}
          threats={choice.threats().size}
          has_place={choice.own.all(it => it.to is :runs(_))}
          moves={choice.shifts.size}
          checked={at == @selection.position}
          disabled={not choice.blocked().is_empty()}
          on.change={@selection.choose(PinIdentity(store.register.schedule, choice.month))}
        />
      }
    }
    view outcome() {
      if @chosen is some(choice) {
        <Outcome choice={choice}/>
      } else {
        <p class="alert warning">
          "The issue that you chose has gone, moved or changed. Choose again."
        </p>
      }
    }
  </ForecastDialog>
}

fn name_of(choice: PinChoice) -> Text {
  lineup = store.outlook.projection.lineups.first_where(it => it.issue.month == choice.month)
    else return "No pin"

  theme = if lineup.issue.theme.is_blank() { "" } else { ", “{lineup.issue.theme}”" }
  "No. {lineup.number}, {month_text(lineup.issue.month)}{theme}"
}

fn objection_to(choice: PinChoice) -> Text? {
  is_alone = choice.own.size == 1
  if choice.blocked().first() is some(shift) and shift.to is :blocked(block) {
    subject = if is_alone { "It" } else { "“{shift.piece.title}”" }
    return "{subject} would be blocked {words.reason(block.bar)}"
  }

  broken = choice.own_promises_broken().size
  if broken == 0 { return none }
  if is_alone {
    "Its own promise can't be kept"
  } else {
    "{broken} of their own promises can't be kept"
  }
}

view Outcome(choice: PinChoice) {
  broken = choice.own_promises_broken()

  if choice.own.first() is some(first) and choice.own.all(it => it.to == first.to) {
    <Likely prospect={first.to} is_late={not broken.is_empty()}/>
  } else {
    <Shifts id="own" heading="The packet's pieces" shifts={choice.own}/>
  }
  if not choice.blocked().is_empty() {
    <p class="danger">"This issue can't be chosen."</p>
  } else {
    for shift in broken key shift.piece.id {
      month = shift.piece.promised_by() else continue
      <p class="broken danger">
        "The promise to run “"
        <bdi>{shift.piece.title}</bdi>
        "” by {month_text(month)} can't be kept."
      </p>
    }
    <Consequences
      shifts={choice.shifts}
      meanwhile={choice.threats_meanwhile}
      if_permitted={choice.threats_if_permitted}
    />
  }
}

pub view PinButton(piece: Piece, on.pin: PieceId) {
  <button class="link" aria-label="Pin {piece.title} to an issue" on.click={on.pin(piece.id)}>
    "Pin to an issue…"
  </button>
}
