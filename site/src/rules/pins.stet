// Pinning pieces to an issue, and what becomes of the pins when the issue is moved or canceled.
import time { YearMonth }
import ./issues { Issue }
import ./pieces { Piece, PieceId, Pin }
import ./refusals { Refusal }
import ./register { Register }

// The pin that a piece gets when it's at position `at` among those being pinned to `month`. A new
// or moved pin is newer than any in the backlog, and an unchanged one keeps its age.
pub fn pin_for(queue: [Piece], id: PieceId, at: Size, month: YearMonth?) -> Pin? {
  spec was = queue.first_where(it => it.id == id)?.pin()
  claim result?.month == month
  claim if was?.month == month { result == was }
  claim if was?.month != month and result is some(made) {
    every piece in queue {
      if piece.pin() is some(other) { other.order < made.order }
    }
  }

  wanted = try month
  if queue.first_where(it => it.id == id)?.pin() is some(pin) and pin.month == wanted { return pin }
  newest = queue.filter_map(it => it.pin()?.order).max() else 0
  Pin { month: wanted, order: newest + 1 + at }
}

// Pins these pieces in the order given, or unpins them if there's no month.
pub fn pin(edit register: Register, ids: [PieceId], month: YearMonth?) {
  if month is some(it) and register.schedule.number_of(it) is none { fail Refusal.gone }
  queue = register.backlog()
  for at, id in ids { register.set_pin(id, pin_for(queue, id, at, month)) }
}

pub fn pinned_to(register: Register, month: YearMonth) -> List<Piece> {
  register.pieces_where(piece => piece.pin()?.month == month)
}

pub fn have_same_pins(these: [Piece], those: [Piece]) -> Bool {
  these.map(it => (it.id, it.pin())) == those.map(it => (it.id, it.pin()))
}

// Adds an issue, or changes the one that was planned for the month `replacing`. Its pins follow it,
// and keep their ages.
pub fn plan_issue(edit register: Register, issue: Issue, replacing: YearMonth?) {
  register.schedule.plan(issue, replacing)
  old_month = replacing else return
  for piece in pinned_to(register, old_month) {
    register.set_pin(piece.id, piece.pin().map(it => Pin { ..it, month: issue.month }))
  }
}

// The caller names the issue and its pinned pieces as it showed them, so that nothing goes that the
// editor hasn't seen.
pub fn cancel_issue(edit register: Register, issue: Issue, shown: [Piece]) {
  claim if succeeds { (old register).schedule.planned.has(issue) }

  // So an issue that has pins isn't canceled by a caller that showed none.
  claim if succeeds { shown.size == pinned_to(old register, issue.month).size }

  if not register.schedule.planned.has(issue) { fail Refusal.issue_changed }
  if not have_same_pins(pinned_to(register, issue.month), shown) { fail Refusal.pins_changed }
  for piece in shown { register.set_pin(piece.id, none) }
  register.schedule.cancel(issue.month)
}
