import ./fixtures { an_issue, month }

fn schedule_of(months: [Str]) -> Schedule {
  var schedule = Schedule()
  for when in months { schedule.plan(an_issue(when)) }
  schedule
}

fn months_of(schedule: Schedule) -> List<Text> { schedule.planned.map(issue => "{issue.month}") }

test "issues stay in order when one is added or moved" {
  var schedule = schedule_of(["2027-06", "2027-03"])
  expect months_of(schedule) == ["2027-03", "2027-06"]
  schedule.plan(an_issue("2027-08"), replacing: month("2027-03"))
  expect months_of(schedule) == ["2027-06", "2027-08"]
  schedule.cancel(month("2027-06"))
  expect months_of(schedule) == ["2027-08"]
}

test "a month has one issue, and none can go before a printed one" {
  var schedule = schedule_of(["2027-03", "2027-06"])
  schedule.close_next()
  expect schedule.next_number() == 2
  expect schedule.plan(an_issue("2027-06")) fails Refusal.month_taken
  expect schedule.plan(an_issue("2027-03")) fails Refusal.month_printed
  expect schedule.plan(an_issue("2027-04"), replacing: month("2027-03")) fails Refusal.gone
}

test "the suggested issue keeps the pace, but is never in the past" {
  now = month("2027-01")
  expect schedule_of([]).suggestion(now).month == month("2027-02")
  expect schedule_of(["2027-03"]).suggestion(now) == an_issue("2027-06")
  expect schedule_of(["2027-09", "2027-11"]).suggestion(now) == an_issue("2028-01")
  expect schedule_of(["2025-03"]).suggestion(now) == an_issue("2027-01")
}
