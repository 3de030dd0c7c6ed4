// The backlog as it's projected into the planned issues.
import icons { Icon }
import widgets/dialog
import widgets/menus { Menu, MenuItem }
import widgets/tabs
import ../parts/asking { asking_first }
import ../parts/issue_card { IssueCard }
import ../parts/issue_dialog { IssueDialog }
import ../parts/links { Byline, PieceLink, PinMark }
import ../parts/piece_card { Placement }
import ../parts/pin_dialog { PinButton, PinDialog }
import ../parts/queue { Queue }
import ../rules/history { printed_lineups }
import ../rules/issues { Issue }
import ../rules/pieces { PieceId }
import ../rules/pins { pinned_to }
import ../rules/press { go_to_press }
import ../rules/projection { Lineup }
import ../store
import ../words
import ./layout { Layout }

table Tab | label: Str {
  planned | "Planned"
  queue   | "Queue"
  printed | "Printed"
}

view Flatplan(edit show: Tab = :planned) at "/issues" in Layout {
  var is_adding = false

  <title>"Issues"</title>
  <header>
    <hgroup><h1>"Issues"</h1><p id="limit">{words.limit(store.register.limit)}</p></hgroup>
    <button class="primary" on.click={@is_adding = true}>
      <Icon name={icons.plus}/>"Plan an issue"
    </button>
  </header>
  <tabs.Tabs
    id="issues"
    aria-label="Views of the issues"
    items={Tab.all}
    selected={@show}
    on.select={@show = value}
  >
    view label(tab) { {tab.label} }
  </tabs.Tabs>
  <tabs.Panel id="issues" class="stack">
    match @show {
      :planned => <Planned/>
      :queue => <Queue/>
      :printed => <Printed/>
    }
  </tabs.Panel>
  if @is_adding {
    <IssueDialog
      key="new"
      start={store.register.schedule.suggestion(store.this_month)}
      is_new={true}
      on.close={@is_adding = false}
    />
  }
}

view Planned() {
  // The dialogs are drawn here, so that they stay open if another tab moves the piece or the issue.
  var pinning: PieceId? = none
  var editing: Issue? = none

  projection = store.outlook.projection

  if not projection.left_out.is_empty() {
    <div class="card" id="left-out">
      <h2>"Accepted, but in no issue"</h2>
      <ul class="list">
        for piece in projection.left_out {
          <li>
            <div>
              <PieceLink piece={piece}/>
              <small>"{words.kind(piece)} by " <Byline piece={piece}/></small>
              <div class="row">
                <PinMark piece={piece}/><PinButton piece={piece} on.pin={@pinning = value}/>
              </div>
            </div>
            <Placement piece={piece}/>
          </li>
        }
      </ul>
    </div>
  }
  if projection.lineups.is_empty() {
    <p class="empty">"Plan an issue, and accepted pieces will be projected into its pages."</p>
  }
  for lineup in projection.lineups key lineup.issue.month {
    <PlannedIssue lineup={lineup} on.pin={@pinning = value} on.change={@editing = lineup.issue}/>
  }
  if @pinning is some(id) {
    <PinDialog key={id} id={id} on.close={@pinning = none}/>
  }
  if @editing is some(issue) {
    <IssueDialog key={issue.month} start={issue} is_new={false} on.close={@editing = none}/>
  }
}

view PlannedIssue(lineup: Lineup, on.pin: PieceId, on.change) {
  live deeds = asking_first()

  fn cancel() {
    @deeds.attempt(:cancel_issue(lineup, pinned_to(store.register, lineup.issue.month)))
  }

  <IssueCard lineup={lineup} on.pin={on.pin(value)}>
    if lineup.issue.month < store.this_month { <span class="badge danger">"Overdue"</span> }
    if lineup.number == store.register.schedule.next_number() {
      <button class="small" on.click={ask_to_print(lineup)}>"Send to press…"</button>
    }
    <Menu class="ghost icon small" aria-label="More for No. {lineup.number}">
      view label() { <Icon name={icons.ellipsis}/> }
      <MenuItem on.click={on.change()}>"Change its pages or month…"</MenuItem>
      <MenuItem on.click={cancel()}>"Cancel the issue"</MenuItem>
    </Menu>
  </IssueCard>
}

// This isn't a Deed, since its question stays open even if the issue goes.
action ask_to_print(lineup: Lineup) {
  skip if running

  question =
    "Send No. {lineup.number} to press with {lineup.pieces.size.with_noun("piece", "pieces")}?"
  var detail = "What runs in it leaves the backlog, and counts toward its writer's limit."
  untold = lineup.pieces.filter(piece => store.register.packet_of(piece.id)?.letter is none)
  if not untold.is_empty() {
    detail += " No letter has gone out yet about {words.titles(untold)}."
  }

  left_behind = store.outlook.blocked_from(lineup.issue.month)
  if not left_behind.is_empty() {
    detail += " Blocked, and so left behind and unpinned: {words.titles(left_behind)}."
  }

  if not await dialog.confirm(question, detail, accept: "Send to press") { return }

  this_month = store.this_month
  store.change(
    "Sent No. {lineup.number} to press.",
    it => go_to_press(edit it, lineup, this_month, left_behind),
  )
}

view Printed() {
  live lineups = printed_lineups(store.register).reversed()

  if @lineups.is_empty() { <p class="empty">"No issue has gone to press yet."</p> }
  for lineup in @lineups {
    <IssueCard lineup={lineup}><span class="badge">"In print"</span></IssueCard>
  }
}
