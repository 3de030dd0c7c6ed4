import ./accepting { accept, reorder }
import ./fixtures { Poem, a_piece, a_register, accepted, month, translated }
import ./issues { WriterLimit }
import ./office { Office, Story, newly_threatened }
import ./press { go_to_press }

const today = month("2027-01")

fn number_of(prospect: Prospect) -> Int? { prospect.slot()?.number }

// March is full with a promised piece, and June has one page left.
fn crowded() -> Outlook {
  promised = a_piece(1, status: accepted(1, by: "2027-03"), pages: 4)
  Outlook(a_register([promised, a_piece(2, status: accepted(2), pages: 3)]), today)
}

test "a promise for a full issue threatens the one that's there, and delays the queue" {
  forecast = Forecast(crowded(), a_piece(3, pages: 2), month("2027-03"))
  expect number_of(forecast.prospect) == 1
  expect forecast.shifts.map(it => (Int(it.piece.id), number_of(it.to) else 0, it.breaks_promise()))
    == [(1, 2, true), (2, 3, false)]
}

test "a translation's forecast shows the harm that its permission would bring" {
  forecast = Forecast(crowded(), translated(a_piece(3), false), month("2027-03"))
  expect forecast.shifts.count(it => it.breaks_promise()) == 1
}

test "a newcomer's wait goes by genre" {
  expect number_of(newcomer_prospect(crowded(), :poetry)) == 3
  expect number_of(newcomer_prospect(crowded(), :fiction)) == 1
  expect number_of(newcomer_prospect(crowded(), :essay)) is none
}

test "a forecast is what then happens, and waiting one's turn moves nobody" (poems: List<Poem>) {
  var pieces: List<Piece> = [a_piece(0)]
  for poem in poems { pieces.push(poem.piece(pieces.size)) }

  var register = a_register(pieces)
  for at, poem in poems {
    (piece, promised_by) = (pieces[at + 1], poem.promised_by())
    before = Outlook(register, today)
    forecast = Forecast(before, piece, promised_by)
    accept(edit register, piece.id, promised_by)

    after = Outlook(register, today)
    expect after.prospect(piece) == forecast.prospect
    expect forecast.shifts.filter(it => it.breaks_promise()).map(it => it.piece)
      == after.threatened().filter(it => it.id != piece.id and not before.threatened().has(it))
    if promised_by is none { expect forecast.shifts.is_empty() }
  }
}

test "a forecast goes by the editor's own limit, and by what's already printed" {
  var register = a_register([
    a_piece(1, status: accepted(1), writer: 7),
    a_piece(2, status: accepted(2, by: "2027-06"), writer: 8),
  ])
  register.limit = WriterLimit { issues_off: 1, pieces_per_issue: 1 }
  go_to_press(edit register, Outlook(register, today).projection.lineups[0], today)
  now = Outlook(register, today)

  // Writer 7 sits out June only. The usual limit would bar September too, and no history neither.
  expect number_of(Forecast(now, a_piece(3, writer: 7), none).prospect) == 3

  // Writer 8's one place in June is taken, and they sit out September.
  expect Forecast(now, a_piece(3, writer: 8), none).prospect == :writer_limit
}

// Accepts the piece with a forecast's promise and the permission that a forecast supposes, and
// compares all that then happens with what was foretold.
fn expect_to_come_true(forecast: Forecast, piece: Piece, office: Office) {
  (before, after) = (office.outlook(), office.after_accepting(piece, forecast.promised_by))
  expect after.prospect(piece) == forecast.prospect
  expect forecast.breaks_own_promise() == after.threatened().any(it => it.id == piece.id)

  var shifts = List<Shift>()
  for other in before.queue {
    shift = Shift { piece: other, from: before.prospect(other), to: after.prospect(other) }
    if other.id != piece.id and shift.from.slot() != shift.to.slot() { shifts.push(shift) }
  }

  expect forecast.shifts == shifts
  expect shifts.filter(it => it.breaks_promise()).map(it => it.piece)
    == after.threatened().filter(it => it.id != piece.id and not before.threatened().has(it))
  if piece.status == :reading and forecast.promised_by is none { expect shifts.is_empty() }
}

test "whatever the editor has done, every choice that she's offered comes true" (story: Story) {
  office = story.played()
  now = office.outlook()
  for piece in office.pieces() {
    if piece.status is not (:reading | :accepted(_)) { continue }
    offered = choices(now, piece)
    months = now.projection.lineups.map(it => some(it.expected)) + [none, piece.promised_by()]
    expect Set.of(offered.map(it => it.promised_by)) == Set.of(months)
    for choice in offered { expect_to_come_true(choice.forecast, piece, office) }
  }
}

test "a forecast comes true for pieces that share a rank" {
  // A reorder that hadn't heard of the second piece leaves it tied with the first.
  var register = a_register([
    a_piece(1, status: accepted(5), pages: 4),
    a_piece(2, status: accepted(0), pages: 4),
  ])
  reorder(edit register, [PieceId(1)])
  office = Office { register, this_month: today }
  for piece in office.pieces() {
    expect_to_come_true(Forecast(office.outlook(), piece, none), piece, office)
  }
}

// Really accepts the piece, with the permission that a forecast supposes.
fn Office.after_accepting(self, piece: Piece, promised_by: YearMonth?) -> Outlook {
  var office = @with_permissions(it => it.id == piece.id)
  accept(edit office.register, piece.id, promised_by)
  office.outlook()
}

test "she's warned once of each promise that a choice costs, whether or not the permissions come" (
  story: Story,
) {
  office = story.played()
  hoped = office.with_permissions(it => it.promised_by() is not none or it.pin() is not none)
  for piece in office.pieces() {
    if piece.status is not (:reading | :accepted(_)) { continue }
    for choice in choices(office.outlook(), piece) {
      first = office.after_accepting(piece, choice.promised_by)
      second = hoped.after_accepting(piece, choice.promised_by)
      others = newly_threatened(office.outlook(), first) + newly_threatened(hoped.outlook(), second)
      own = newly_threatened(first, second).filter(id => id == Int(piece.id))
      lost = Set.of(others.filter(id => id != Int(piece.id)) + own)

      expect choice.threats().map(it => Int(it.piece.id)).sorted() == lost.keys().sorted()
      for shift in choice.threats_if_permitted {
        without = if shift.piece.id == piece.id { first } else { hoped.outlook() }
        expect (shift.from, shift.to)
          == (without.prospect(shift.piece), second.prospect(shift.piece))
      }
    }
  }
}
