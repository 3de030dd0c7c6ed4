// Pinning pieces to an issue.
import time { YearMonth }
import ./outlook { backlog }
import ./pieces { Piece, PieceId, Pin }
import ./refusals { Refusal }
import ./register { Register }

// The pin that a piece gets when it's at position `at` among those being pinned to `month`. A new
// or moved pin is newer than any in the backlog, and an unchanged one keeps its age.
pub fn pin_for(queue: [Piece], id: PieceId, at: Size, month: YearMonth?) -> Pin? {
  wanted = try month
  if queue.first_where(it => it.id == id)?.pin() is some(pin) and pin.month == wanted { return pin }
  newest = queue.filter_map(it => it.pin()?.order).max() else 0
  Pin { month: wanted, order: newest + 1 + at }
}

// Pins these pieces in the order given, or unpins them if there's no month.
pub fn pin(edit register: Register, ids: [PieceId], month: YearMonth?) {
  is_planned = register.schedule.planned.any(issue => issue.month == month)
  if month is not none and not is_planned { fail Refusal.gone }
  queue = backlog(register)
  for at, id in ids { register.set_pin(id, pin_for(queue, id, at, month)) }
}
