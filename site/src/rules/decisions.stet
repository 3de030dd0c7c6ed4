// The decision about each of some pieces, with its promise and its pin.
import time { YearMonth }
import ./pieces { Piece, Pin }
import ./schedule { Schedule }

pub type Decisions { pieces: List<Piece>, planned: List<YearMonth> }

pub fn Decisions.new(pieces: [Piece], schedule: Schedule) -> Decisions {
  Decisions { pieces, planned: schedule.planned.map(issue => issue.month) }
}

// A place in the queue is no part of a decision.
pub fn Decisions.are_kept_in(self, later: Decisions) -> Bool {
  @pieces.size == later.pieces.size and @pieces.all(was => {
    now = later.pieces.first_where(it => it.id == was.id) else return false
    if was.status is not :accepted(_) or now.status is not :accepted(_) {
      return was.status == now.status
    }

    was.promised_by() == now.promised_by()
      and (was.pin() == now.pin() or @has_followed_its_issue(was.pin(), now.pin(), later))
  })
}

// When an issue moves, it leaves its month for one that was free, and its pins keep their ages.
fn Decisions.has_followed_its_issue(self, was: Pin?, now: Pin?, later: Decisions) -> Bool {
  (some(from), some(to)) = (was, now) else return false
  from.order == to.order and not later.planned.has(from.month) and not @planned.has(to.month)
}
