import ./fixtures { a_piece, a_register, accepted, month, pinned, translated }
import ./prospects { Bar, Block }

const now = month("2027-01")

fn in_issue(number: Int, when: Str) -> Prospect { :runs(Slot { number, month: month(when) }) }

test "promises come first, the most urgent ahead, and then the queue in its order" {
  pieces = [
    a_piece(1, status: accepted(2), pages: 4),
    a_piece(2, status: accepted(1), pages: 4),
    a_piece(3, status: accepted(3, by: "2027-07"), pages: 4),
    a_piece(4, status: accepted(4, by: "2027-03"), pages: 4),
    a_piece(5, status: :withdrawn),
  ]
  outlook = Outlook(a_register(pieces), now)
  expect outlook.queue.map(piece => Int(piece.id)) == [4, 3, 2, 1]
  expect outlook.queue.map(piece => outlook.prospect(piece))
    == [in_issue(1, "2027-03"), in_issue(2, "2027-06"), in_issue(3, "2027-09"), :no_room]
  expect outlook.threatened().is_empty()
}

test "a piece that's left out has a reason, and its promise is threatened" {
  pieces = [
    translated(a_piece(1, status: accepted(1, by: "2027-09")), false),
    a_piece(2, status: accepted(2), pages: 5),
    a_piece(3, status: accepted(3), pages: 4, writer: 7),
    a_piece(4, status: accepted(4), writer: 7),
  ]
  outlook = Outlook(a_register(pieces), now)
  expect pieces.map(piece => outlook.prospect(piece))
    == [:needs_permission, :too_long, in_issue(1, "2027-03"), :writer_limit]
  expect outlook.threatened() == [pieces[0]]
}

test "an overdue issue can't keep a promise for a month that has passed" {
  piece = a_piece(1, status: accepted(1, by: "2027-03"))
  expect Outlook(a_register([piece]), month("2027-03")).threatened().is_empty()
  late = Outlook(a_register([piece]), month("2027-04"))
  expect late.prospect(piece) == in_issue(1, "2027-04") and late.threatened() == [piece]
}

fn blocked(number: Int, when: Str, bar: Bar) -> Prospect {
  :blocked(Block { number, month: month(when), bar })
}

fn prospects_of(pieces: [Piece], this_month: YearMonth = now) -> List<Prospect> {
  outlook = Outlook(a_register(pieces), this_month)
  pieces.map(piece => outlook.prospect(piece))
}

test "the oldest pin chooses first, ahead of every promise, and a blocked piece holds no pages" {
  pieces = [
    a_piece(1, status: accepted(1, by: "2027-03"), pages: 2),
    a_piece(2, status: pinned("2027-03", 6, by: "2027-09"), pages: 2),
    a_piece(3, status: pinned("2027-03", 5), pages: 3),
    a_piece(4, status: accepted(2)),
  ]
  expect prospects_of(pieces) == [
    in_issue(2, "2027-06"),
    blocked(1, "2027-03", :pages(5, 4)),
    in_issue(1, "2027-03"),
    in_issue(1, "2027-03"),
  ]
  expect Outlook(a_register(pieces), now).threatened() == [pieces[1], pieces[0]]
}

test "a blocked piece is given the first reason that applied at its turn" {
  pieces = [
    a_piece(1, status: pinned("2027-03", 1), writer: 7),
    translated(a_piece(2, status: pinned("2027-06", 2), pages: 5, writer: 7), false),
    a_piece(3, status: pinned("2027-06", 3), pages: 5, writer: 7),
    a_piece(4, status: pinned("2027-06", 4), writer: 7),
    a_piece(5, status: pinned("2027-06", 5), pages: 4),
  ]
  expect prospects_of(pieces)[1..] == [
    blocked(2, "2027-06", :permission),
    blocked(2, "2027-06", :pages(5, 4)),
    blocked(2, "2027-06", :writer_limit),
    in_issue(2, "2027-06"),
  ]
}

test "a pin tells two overdue issues apart" {
  expect prospects_of([a_piece(1, status: pinned("2027-06", 1))], this_month: month("2027-08"))
    == [in_issue(2, "2027-08")]
}
