// The backlog as it's projected into the planned issues.
import icons { Icon }
import widgets/menus { Menu, MenuItem }
import ../parts/issue_card { IssueCard }
import ../parts/issue_dialog { IssueDialog }
import ../parts/links { Byline, PieceLink }
import ../parts/piece_card { Placement }
import ../rules/dates { month_text }
import ../rules/projection { Lineup }
import ../store
import ../words
import ./layout { Layout }

view Flatplan() at "/issues" in Layout {
  var is_adding = false

  <title>"Issues"</title>
  <header>
    <hgroup><h1>"Issues"</h1><p id="limit">{words.limit(store.register.limit)}</p></hgroup>
    <button class="primary" on.click={@is_adding = true}>
      <Icon name={icons.plus}/>"Plan an issue"
    </button>
  </header>
  <Planned/>
  if @is_adding {
    <IssueDialog
      key="new"
      start={store.register.schedule.suggestion(store.this_month)}
      is_new={true}
      on.close={@is_adding = false}
    />
  }
}

view Planned() {
  projection = store.outlook.projection

  if not projection.left_out.is_empty() {
    <div class="card" id="left-out">
      <h2>"Accepted, but in no issue"</h2>
      <ul class="list">
        for piece in projection.left_out {
          <li>
            <div>
              <PieceLink piece={piece}/>
              <small>"{words.kind(piece)} by " <Byline piece={piece}/></small>
            </div>
            <Placement piece={piece}/>
          </li>
        }
      </ul>
    </div>
  }
  if projection.lineups.is_empty() {
    <p class="empty">"Plan an issue, and accepted pieces will be projected into its pages."</p>
  }
  for lineup in projection.lineups key lineup.issue.month { <PlannedIssue lineup={lineup}/> }
}

view PlannedIssue(lineup: Lineup) {
  var is_editing = false

  fn cancel() {
    month = lineup.issue.month
    store.change("Canceled the issue for {month_text(month)}.", it => it.schedule.cancel(month))
  }

  <IssueCard lineup={lineup}>
    if lineup.issue.month < store.this_month { <span class="badge danger">"Overdue"</span> }
    <Menu class="ghost icon small" aria-label="More for No. {lineup.number}">
      view label() { <Icon name={icons.ellipsis}/> }
      <MenuItem on.click={@is_editing = true}>"Change its pages or month…"</MenuItem>
      <MenuItem on.click={cancel()}>"Cancel the issue"</MenuItem>
    </Menu>
  </IssueCard>
  if @is_editing {
    <IssueDialog
      key={lineup.issue.month}
      start={lineup.issue}
      is_new={false}
      on.close={@is_editing = false}
    />
  }
}
