import ./fixtures { a_piece, a_register, accepted, month, translated }
import ./office { Office, Story, newly_threatened }
import ./pins

fn ids_of(shifts: [Shift]) -> List<Int> { shifts.map(it => Int(it.piece.id)) }

test "a promise is named if saving would threaten it, though the forecast would keep it" {
  pair = [a_piece(1, status: accepted(1)), translated(a_piece(2, status: accepted(2)), false)]
  promised = [
    a_piece(3, status: accepted(3, by: "2027-03"), pages: 3),
    a_piece(4, status: accepted(4, by: "2027-03")),
  ]
  now = Outlook(a_register(pair[..] + promised), month("2027-01"))

  // March has four pages. Both pins would push out the long poem, and one alone the short one.
  choice = pin_choices(now, pair)[1]
  expect ids_of(choice.threats()) == [3, 4] and ids_of(choice.threats_meanwhile) == [4]
}

// Really pins the pieces.
fn Office.after_pinning(take self, ids: [PieceId], to: YearMonth?) -> Outlook {
  pins.pin(edit @register, ids, to)
  @outlook()
}

fn expect_to_come_true(choice: PinChoice, pieces: [Piece], office: Office) {
  ids = pieces.map(it => it.id)
  hoped = office.with_permissions(it => it.promised_by() is not none or it.pin() is not none)
  (now, saved) = (office.outlook(), office.after_pinning(ids, choice.month))
  first = office.with_permissions(it => ids.has(it.id)).after_pinning(ids, choice.month)
  second = hoped.with_permissions(it => ids.has(it.id)).after_pinning(ids, choice.month)

  expect choice.own.map(it => (it.piece, it.to)) == pieces.map(it => (it, first.prospect(it)))
  expect choice.blocked().map(it => it.piece.id)
    == ids.filter(id => first.blocked().any(it => it.id == id))
  expect choice.shifts
    == now.queue
      .map(it => Shift { piece: it, from: now.prospect(it), to: first.prospect(it) })
      .filter(it => not ids.has(it.piece.id) and it.from.slot() != it.to.slot())

  // Each promise that any of the three would cost is named, and only once.
  own = ids.map(id => Int(id))
  lost = first.threatened().map(it => Int(it.id)).filter(id => own.has(id))
    + newly_threatened(now, first)
    + newly_threatened(now, saved)
    + newly_threatened(hoped.outlook(), second).filter(id => not own.has(id))
    + newly_threatened(first, second).filter(id => own.has(id))
  expect ids_of(choice.warnings()).sorted() == Set.of(lost).keys().sorted()
  for shift in choice.threats_meanwhile { expect shift.to == saved.prospect(shift.piece) }

  for shift in choice.threats_if_permitted { expect shift.to == second.prospect(shift.piece) }
}

test "whatever the editor has done, every pin that she's offered comes true" (story: Story) {
  set_time_limit(120s)
  office = story.played()

  // A story's packets are mostly of one piece, so this groups the pieces itself.
  now = office.outlook()
  for pieces in now.queue.chunks(1).list() + office.register.backlog().chunks(3).list() {
    offered = pin_choices(now, pieces)
    expect offered.map(it => it.month)
      == [none] + office.register.schedule.planned.map(it => some(it.month))
    for choice in offered { expect_to_come_true(choice, pieces, office) }
  }
}
