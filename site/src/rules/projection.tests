import ./fixtures { a_piece, accepted, an_issue, month, translated }

// Returns the ids in each of four quarterly issues, which have 4 pages of poetry and 10 of fiction.
fn ids_by_issue(
  queue: [Piece],
  past: [Appearance] = [],
  limit: WriterLimit = WriterLimit {},
) -> Text {
  lineups = ["2027-03", "2027-06", "2027-09", "2027-12"].map(when => Lineup {
    number: 0,
    issue: an_issue(when),
    expected: month(when),
  })

  project(queue, lineups, past, limit).lineups
    .map(lineup => lineup.pieces.map(piece => "{Int(piece.id)}").join(","))
    .join("|")
}

test "each genre fills its own pages, and a short piece can use a gap" {
  queue = [
    a_piece(1, pages: 3),
    a_piece(2, pages: 2),
    a_piece(3, pages: 10, genre: :fiction),
    a_piece(4),
    a_piece(5, pages: 5),
  ]
  expect ids_by_issue(queue) == "1,3,4|2||"
  expect ids_by_issue([]) == "|||"
}

test "a translation takes no pages until it has permission" {
  (first, second) = (a_piece(1, pages: 4), a_piece(2, pages: 4))
  expect ids_by_issue([translated(first, false), second]) == "2|||"
  expect ids_by_issue([translated(first, true), second]) == "1|2||"
}

test "a writer's poems run together up to the limit, and the rest wait out the gap" {
  queue = [1, 2, 3, 4].map(id => a_piece(id, writer: 7))
  expect ids_by_issue(queue) == "1,2,3|||4"
  expect ids_by_issue(queue, limit: WriterLimit { issues_off: 0, pieces_per_issue: 1 }) == "1|2|3|4"
  expect ids_by_issue(queue, limit: WriterLimit { issues_off: 1, pieces_per_issue: 1 }) == "1||2|"
}

test "issues that are already printed count toward the gap" {
  for (issues_ago, ids) in [(1, "||1|"), (2, "|1||"), (3, "1|||")] {
    expect ids_by_issue([a_piece(1)], past: [Appearance { writer: PersonId(1), issues_ago }]) == ids
  }
}

test "a promised piece takes its own issue, or else an earlier one, or else runs late" {
  queue = [1, 2, 3].map(id => a_piece(id, status: accepted(id, by: "2027-06"), pages: 4))
  expect ids_by_issue(queue) == "2|1|3|"
}

test "a writer also sits out the issues before one that's promised to them" {
  promised = a_piece(1, status: accepted(1, by: "2027-09"), writer: 7)
  expect ids_by_issue([promised, a_piece(2, writer: 7)]) == "||1,2|"
}
