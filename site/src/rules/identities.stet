// What tells a thing that the editor has chosen from another that takes its place. A month can pass
// from one issue to another, and after an Undo so can an id, so neither is enough by itself.
import time { YearMonth }
import ./issues { Issue }
import ./outlook { Outlook }
import ./packets { Packet }
import ./schedule { Schedule }

// A promise is of a month, whatever its issue's pages. The theme shows if another issue has taken
// that month.
pub type PromiseIdentity { month: YearMonth?, theme: Text? }

pub fn PromiseIdentity.new(outlook: Outlook, month: YearMonth?) -> PromiseIdentity {
  theme = outlook.projection.lineups.first_where(it => it.expected == month)?.issue.theme
  PromiseIdentity { month, theme }
}

// A pin is to an issue, which has no id, so it takes the whole issue to tell it from another.
pub type PinIdentity { issue: Issue? }

pub fn PinIdentity.new(schedule: Schedule, month: YearMonth?) -> PinIdentity {
  PinIdentity { issue: schedule.planned.first_where(it => it.month == month) }
}

// Either packet's id may have passed to another, so it takes all that was logged about both.
pub type JoinIdentity { packet: Packet, other: Packet }

pub fn JoinIdentity.new(packet: Packet, other: Packet) -> JoinIdentity {
  JoinIdentity { packet: packet.as_logged(), other: other.as_logged() }
}
