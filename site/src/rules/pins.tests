import ./accepting { accept, reorder }
import ./fixtures { a_piece, a_register, accepted, an_issue, month, translated }
import ./forecast { choices }
import ./outlook { Outlook }

const today = month("2027-01")
const march = month("2027-03")
const june = month("2027-06")

fn ids(numbers: [Int]) -> List<PieceId> { numbers.map(number => PieceId(number)) }

// Three poems wait their turn, and each fills an issue.
fn three_poems() -> Register {
  a_register([1, 2, 3].map(id => a_piece(id, status: accepted(id), pages: 4)))
}

// Lists the pins, oldest first.
fn pins_of(register: Register) -> Text {
  Outlook(register, today).queue
    .filter_map(piece => piece.pin().map(pin => "{Int(piece.id)} to {pin.month}"))
    .join(", ")
}

test "pieces are pinned in the order given, and only a moved pin becomes the newest" {
  var register = three_poems()
  pin(edit register, ids([3, 1]), march)
  pin(edit register, ids([2]), june)
  expect pins_of(register) == "3 to 2027-03, 1 to 2027-03, 2 to 2027-06"

  before = copy register
  pin(edit register, ids([3]), march)
  expect register == before
  pin(edit register, ids([3, 2]), june)
  expect pins_of(register) == "1 to 2027-03, 2 to 2027-06, 3 to 2027-06"
  pin(edit register, ids([1, 2, 3]), none)
  expect register == three_poems()
}

test "only an accepted piece is pinned, and only to a planned issue" {
  var register = a_register([a_piece(1, status: accepted(1)), a_piece(2)])
  expect pin(edit register, ids([1]), month("2027-04")) fails Refusal.gone
  expect pin(edit register, ids([2]), march) fails Refusal.wrong_status
  expect pin(edit register, ids([3]), march) fails Refusal.gone
}

test "a pinned piece keeps its place in the queue, and its pin outlasts reordering and promises" {
  var register = three_poems()
  pin(edit register, ids([3, 2]), march)
  expect Outlook(register, today).waiting().map(it => it.id) == ids([1, 2, 3])
  reorder(edit register, ids([2, 3, 1]))
  expect Outlook(register, today).waiting().map(it => it.id) == ids([2, 3, 1])
  for promise in [none, some(june), none] {
    accept(edit register, PieceId(3), promise)
    expect pins_of(register) == "3 to 2027-03, 2 to 2027-03"
  }
}

test "the second forecast supposes permission for a pinned translation that has no promise" {
  var register = a_register([
    translated(a_piece(1, status: accepted(1), pages: 2), false),
    a_piece(2, status: accepted(2, by: "2027-03"), pages: 2),
  ])
  expect choices(Outlook(register, today), a_piece(3))[1].threats().is_empty()
  pin(edit register, ids([1]), march)
  choice = choices(Outlook(register, today), a_piece(3))[1]
  expect choice.forecast.shifts.is_empty()
  expect choice.threats_if_permitted.map(it => it.piece.id) == ids([2])
}

test "pins follow their issue past another, and keep their ages" {
  var register = three_poems()
  for (id, to) in [(3, march), (2, june), (1, march)] { pin(edit register, ids([id]), to) }

  plan_issue(edit register, an_issue("2027-07"), march)
  plan_issue(edit register, an_issue("2027-03"), none)
  expect pins_of(register) == "3 to 2027-07, 2 to 2027-06, 1 to 2027-07"
}

test "canceling an issue unpins its pieces, blocked or not, but only those that were shown" {
  var register = three_poems()
  pin(edit register, ids([1]), march)
  earlier = pinned_to(register, march)
  pin(edit register, ids([2]), march)
  pin(edit register, ids([3]), june)
  expect cancel_issue(edit register, an_issue("2027-03"), earlier) fails Refusal.pins_changed

  shown = pinned_to(register, march)
  reorder(edit register, ids([3, 2, 1]))
  cancel_issue(edit register, an_issue("2027-03"), shown)
  expect pins_of(register) == "3 to 2027-06" and register.schedule.planned.size == 2
}
