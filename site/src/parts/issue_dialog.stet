// The form for an issue's month, theme and page allowances.
import time { YearMonth }
import ../rules/dates { month_name, month_text }
import ../rules/issues { Issue, PageCount }
import ../rules/pins { plan_issue }
import ../store
import ./form_dialog { FormDialog }

pub view IssueDialog(start: Issue, is_new: Bool, on.close) {
  var draft = start
  live saved: Issue? = store.register.schedule.planned.first_where(it => it.month == start.month)

  fn save() {
    issue = @draft
    replacing: YearMonth? = if is_new { none } else { start.month }
    notice = "Saved the plan for {month_text(issue.month)}."
    if store.change(notice, it => plan_issue(edit it, issue, replacing)) { on.close() }
  }

  <FormDialog
    heading={if is_new { "Plan an issue" } else { "Change the issue" }}
    saved={if is_new { none } else { @saved }}
    has_gone={not is_new and @saved is none}
    on.submit={save()}
    on.close={on.close()}
  >
    <div class="fields">
      <label>
        "Month"
        <select value={edit @draft.month.month}>
          for month in 1..=12 { <option value="{month}">{month_name(month)}</option> }
        </select>
      </label>
      <label>
        "Year" <input type="number" required min="1000" value={edit @draft.month.year}/>
      </label>
    </div>
    <label>"Theme, if it has one" <input dir="auto" value={edit @draft.theme}/></label>
    <div class="fields">
      <PagesField label="Pages of poetry" pages={edit @draft.allowance.poetry}/>
      <PagesField label="Pages of fiction" pages={edit @draft.allowance.fiction}/>
      <PagesField label="Pages of essays" pages={edit @draft.allowance.essay}/>
      <PagesField label="Pages of reviews" pages={edit @draft.allowance.review}/>
    </div>
  </FormDialog>
}

view PagesField(label: Str, edit pages: PageCount) {
  <label>{label} <input type="number" required min="0" value={edit @pages}/></label>
}
