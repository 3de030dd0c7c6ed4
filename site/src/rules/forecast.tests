import ./fixtures { a_piece, a_register, accepted, month, translated }

const today = month("2027-01")

fn number_of(prospect: Prospect) -> Int? { prospect.slot()?.number }

// March is full with a promised piece, and June has one page left.
fn crowded() -> Outlook {
  promised = a_piece(1, status: accepted(1, by: "2027-03"), pages: 4)
  Outlook(a_register([promised, a_piece(2, status: accepted(2), pages: 3)]), today)
}

test "a promise for a full issue threatens the one that's there, and delays the queue" {
  forecast = Forecast(crowded(), a_piece(3, pages: 2), month("2027-03"))
  expect number_of(forecast.prospect) == 1
  expect forecast.shifts.map(it => (Int(it.piece.id), number_of(it.to) else 0, it.breaks_promise()))
    == [(1, 2, true), (2, 3, false)]
}

test "a translation's forecast shows the harm that its permission would bring" {
  forecast = Forecast(crowded(), translated(a_piece(3), false), month("2027-03"))
  expect forecast.shifts.count(it => it.breaks_promise()) == 1
}

test "a newcomer's wait goes by genre" {
  expect number_of(newcomer_prospect(crowded(), :poetry)) == 3
  expect number_of(newcomer_prospect(crowded(), :fiction)) == 1
  expect number_of(newcomer_prospect(crowded(), :essay)) is none
}

type Few = Int where 1 <= it <= 4

test "a forecast is what then happens, and waiting one's turn moves nobody" (
  offers: List<(Few, Few, Few?)>,
) {
  var pieces: List<Piece> = [a_piece(0)]
  for (pages, writer, _) in offers {
    pieces.push(a_piece(pieces.size, pages: pages, writer: writer))
  }

  var register = a_register(pieces)
  for at, (_, _, quarter) in offers {
    piece = pieces[at + 1]
    promised_by = quarter.map(it => YearMonth { year: 2027, month: it * 3 })
    before = Outlook(register, today)
    forecast = Forecast(before, piece, promised_by)
    accept(edit register, piece.id, promised_by)

    after = Outlook(register, today)
    expect after.prospect(piece) == forecast.prospect
    expect forecast.shifts.filter(it => it.breaks_promise()).map(it => it.piece)
      == after.threatened().filter(it => it.id != piece.id and not before.threatened().has(it))
    if promised_by is none { expect forecast.shifts.is_empty() }
  }
}
