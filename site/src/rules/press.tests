import ./fixtures { Few, Poem, a_piece, a_register, accepted, month, pinned, translated }
import ./pieces { Acceptance, PieceId }

const now = month("2027-01")

test "printing an issue leaves the later ones as they were, and can't be done twice" (
  poems: List<Poem>,
  issues_off: Few,
) {
  var pieces: List<Piece> = [a_piece(0)]
  for poem in poems {
    acceptance = Acceptance { rank: pieces.size, promised_by: poem.promised_by() }
    pieces.push(poem.piece(pieces.size, :accepted(acceptance)))
  }

  var register = a_register(pieces)
  register.limit.issues_off = issues_off
  before = Outlook(register, now).projection.lineups
  go_to_press(edit register, before[0], now)
  expect Outlook(register, now).projection.lineups == before[1..]
  expect register.backlog().size == poems.size - before[0].pieces.size
  expect go_to_press(edit register, before[0], now) fails Refusal.lineup_changed
}

test "a lineup that was shown isn't printed once a translation in it has lost its permission" {
  var register = a_register([translated(a_piece(1, status: accepted(1)), true)])
  shown = Outlook(register, now).projection.lineups[0]
  register.amend(PieceId(1), it => it.set_permission(none))
  expect go_to_press(edit register, shown, now) fails Refusal.lineup_changed
}

test "the press unpins the pieces that are blocked from its issue, and only if they were shown" {
  pieces = [
    a_piece(1, status: pinned("2027-03", 1), pages: 5),
    a_piece(2, status: pinned("2027-06", 2), pages: 5),
  ]
  var register = a_register(pieces)
  shown = Outlook(register, now).projection.lineups[0]
  expect go_to_press(edit register, shown, now) fails Refusal.lineup_changed
  go_to_press(edit register, shown, now, left_behind: pieces[..1])
  expect register.backlog().map(it => it.status) == [accepted(0), pieces[1].status]
}
