import ./fixtures { a_piece, a_register, accepted, month, pinned, translated }

const now = month("2027-01")

fn in_issue(number: Int, when: Str) -> Prospect { :runs(Slot { number, month: month(when) }) }

test "promises come first, the most urgent ahead, and then the queue in its order" {
  pieces = [
    a_piece(1, status: accepted(2), pages: 4),
    a_piece(2, status: accepted(1), pages: 4),
    a_piece(3, status: accepted(3, by: "2027-07"), pages: 4),
    a_piece(4, status: accepted(4, by: "2027-03"), pages: 4),
    a_piece(5, status: :withdrawn),
  ]
  outlook = Outlook(a_register(pieces), now)
  expect outlook.queue.map(piece => Int(piece.id)) == [4, 3, 2, 1]
  expect outlook.queue.map(piece => outlook.prospect(piece))
    == [in_issue(1, "2027-03"), in_issue(2, "2027-06"), in_issue(3, "2027-09"), :no_room]
  expect outlook.threatened().is_empty()
}

test "a piece that's left out has a reason, and its promise is threatened" {
  pieces = [
    translated(a_piece(1, status: accepted(1, by: "2027-09")), false),
    a_piece(2, status: accepted(2), pages: 5),
    a_piece(3, status: accepted(3), pages: 4, writer: 7),
    a_piece(4, status: accepted(4), writer: 7),
  ]
  outlook = Outlook(a_register(pieces), now)
  expect pieces.map(piece => outlook.prospect(piece))
    == [:needs_permission, :too_long, in_issue(1, "2027-03"), :writer_limit]
  expect outlook.threatened() == [pieces[0]]
}

test "an overdue issue can't keep a promise for a month that has passed" {
  piece = a_piece(1, status: accepted(1, by: "2027-03"))
  expect Outlook(a_register([piece]), month("2027-03")).threatened().is_empty()
  late = Outlook(a_register([piece]), month("2027-04"))
  expect late.prospect(piece) == in_issue(1, "2027-04") and late.threatened() == [piece]
}

fn blocked(number: Int, when: Str, bar: Bar) -> Prospect {
  :blocked(Block { number, month: month(when), bar })
}

fn prospects_of(pieces: [Piece], this_month: YearMonth = now) -> List<Prospect> {
  outlook = Outlook(a_register(pieces), this_month)
  pieces.map(piece => outlook.prospect(piece))
}

test "the oldest pin chooses first, ahead of every promise, and a blocked piece holds no pages" {
  pieces = [
    a_piece(1, status: accepted(1, by: "2027-03"), pages: 2),
    a_piece(2, status: pinned("2027-03", 6, by: "2027-09"), pages: 2),
    a_piece(3, status: pinned("2027-03", 5), pages: 3),
    a_piece(4, status: accepted(2)),
  ]
  expect prospects_of(pieces) == [
    in_issue(2, "2027-06"),
    blocked(1, "2027-03", :pages(5, 4)),
    in_issue(1, "2027-03"),
    in_issue(1, "2027-03"),
  ]
  expect Outlook(a_register(pieces), now).threatened() == [pieces[1], pieces[0]]
}

test "a blocked piece is given the first reason that applied at its turn" {
  pieces = [
    a_piece(1, status: pinned("2027-03", 1), writer: 7),
    translated(a_piece(2, status: pinned("2027-06", 2), pages: 5, writer: 7), false),
    a_piece(3, status: pinned("2027-06", 3), pages: 5, writer: 7),
    a_piece(4, status: pinned("2027-06", 4), writer: 7),
    a_piece(5, status: pinned("2027-06", 5), pages: 4),
  ]
  expect prospects_of(pieces)[1..] == [
    blocked(2, "2027-06", :permission),
    blocked(2, "2027-06", :pages(5, 4)),
    blocked(2, "2027-06", :writer_limit),
    in_issue(2, "2027-06"),
  ]
}

test "a pin tells two overdue issues apart" {
  expect prospects_of([a_piece(1, status: pinned("2027-06", 1))], this_month: month("2027-08"))
    == [in_issue(2, "2027-08")]
}

type Few = Int where 1 <= it <= 4

test "printing an issue leaves the later ones as they were, and can't be done twice" (
  shapes: List<(Few, Few, Few?)>,
  issues_off: Few,
) {
  var pieces: List<Piece> = [a_piece(0)]
  for (pages, writer, quarter) in shapes {
    by = quarter.map(it => "2027-{(it * 3).zero_pad(2)}") else ""
    pieces.push(
      a_piece(pieces.size, status: accepted(pieces.size, by), pages: pages, writer: writer)
    )
  }

  var register = a_register(pieces)
  register.limit.issues_off = issues_off - 1
  before = Outlook(register, now).projection.lineups
  go_to_press(edit register, before[0], now)
  expect Outlook(register, now).projection.lineups == before[1..]
  expect register.backlog().size == shapes.size - before[0].pieces.size
  expect go_to_press(edit register, before[0], now) fails Refusal.lineup_changed
}

test "a lineup that was shown isn't printed once a translation in it has lost its permission" {
  var register = a_register([translated(a_piece(1, status: accepted(1)), true)])
  shown = Outlook(register, now).projection.lineups[0]
  register.amend(PieceId(1), it => it.set_permission(none))
  expect go_to_press(edit register, shown, now) fails Refusal.lineup_changed
}

test "the press unpins the pieces that are blocked from its issue, and only if they were shown" {
  pieces = [
    a_piece(1, status: pinned("2027-03", 1), pages: 5),
    a_piece(2, status: pinned("2027-06", 2), pages: 5),
  ]
  var register = a_register(pieces)
  shown = Outlook(register, now).projection.lineups[0]
  expect go_to_press(edit register, shown, now) fails Refusal.lineup_changed
  go_to_press(edit register, shown, now, left_behind: pieces[..1])
  expect register.backlog().map(it => it.status) == [accepted(0), pieces[1].status]
}
