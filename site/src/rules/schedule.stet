// The magazine's issues, printed and planned, in order of month. They're numbered by that order.
import json { Json }
import time { YearMonth }
import ./issues { Allowance, Issue }
import ./refusals { Refusal }

pub type IssueNumber = Int where 0 <= it <= 999_999, "Give a number from 0 to 999999."

pub type Schedule {
  pub first_number: IssueNumber = 1,
  pub readonly printed: List<Issue> = [],
  pub readonly planned: List<Issue> = [],
}
  // The limit on a writer counts issues by their positions, so it relies on this order.
  claim is_in_order(@printed) and is_in_order(@planned)
  claim if @printed.last() is some(latest) and @planned.first() is some(next) {
    latest.month < next.month
  }

fn is_in_order(issues: [Issue]) -> Bool {
  every at in 1..issues.size { issues[at - 1].month < issues[at].month }
}

pub Schedule is Json

pub fn Schedule.new() -> Schedule { Schedule {} }

pub fn Schedule.next_number(self) -> Int { @first_number + @printed.size }

// Returns none if no issue is planned for this month.
pub fn Schedule.number_of(self, month: YearMonth) -> Int? {
  @next_number() + try @planned.find_where(issue => issue.month == month)
}

// Adds an issue, or puts it in place of the one that was planned for the month `replacing`.
pub fn Schedule.plan(edit self, issue: Issue, replacing: YearMonth? = none) {
  others = @planned.filter(other => other.month != replacing)
  if replacing is not none and others.size == @planned.size { fail Refusal.gone }
  if others.any(other => other.month == issue.month) { fail Refusal.month_taken }
  if @printed.any(other => other.month >= issue.month) { fail Refusal.month_printed }

  // The months all differ, so sorting leaves them strictly in order.
  prove every later in 0..@planned.size {
    every earlier in 0..later { @planned[earlier].month < @planned[later].month }
  }

  prove every later in 0..others.size {
    every earlier in 0..later { others[earlier].month < others[later].month }
  }

  @planned = (others + [issue]).sorted_by(it => it.month)
  prove every later in 0..@planned.size {
    every earlier in 0..later { @planned[earlier].month != @planned[later].month }
  }
}

pub fn Schedule.cancel(edit self, month: YearMonth) {
  @planned.retain(issue => issue.month != month)
}

pub fn Schedule.close_next(edit self) {
  if @planned.is_empty() { fail Refusal.gone }
  @printed.push(@planned.remove(0))
}

// Suggests an issue that carries on the pace and the pages of the last ones, or starts a quarterly.
pub fn Schedule.suggestion(self, this_month: YearMonth) -> Issue {
  all = @printed + @planned
  last = all.last() else {
    allowance = Allowance { poetry: 12, fiction: 20, essay: 14, review: 6 }
    return Issue { month: this_month.plus_months(1) else this_month, allowance }
  }

  pace = if all.size > 1 { all[all.size - 2].month.months_until(last.month) } else { 3 }
  Issue {
    month: max(last.month.plus_months(pace) else last.month, this_month),
    allowance: last.allowance,
  }
}
