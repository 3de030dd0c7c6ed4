// Phrases that several screens share.
import time { Date, YearMonth }
import ./rules/dates { month_name, month_text }
import ./rules/issues { WriterLimit }
import ./rules/packets { Packet }
import ./rules/pieces { Piece, Status }
import ./rules/prospects { Bar, Prospect }

pub fn short_month(month: YearMonth) -> Text {
  "{month_name(month.month).first_bytes(3)} {month.year}"
}

pub fn pages(count: Int) -> Text { count.with_noun("page", "pages") }

pub fn kind(piece: Piece) -> Text { "{piece.pages}-page {piece.genre.noun}" }

pub fn titles(pieces: [Piece]) -> Text { pieces.map(piece => "“{piece.title}”").join(", ") }

pub fn days_between(from: Date, to: Date) -> Text {
  (to.day_number() - from.day_number()).with_noun("day", "days")
}

pub fn wait(from: YearMonth, to: YearMonth) -> Text {
  months = from.months_until(to)
  if months == 0 { "under a month" } else { months.with_noun("month", "months") }
}

pub fn placement(prospect: Prospect) -> Text {
  match prospect {
    :runs(slot) => "No. {slot.number}, {month_text(slot.month)}"
    :blocked(it) => "Blocked from No. {it.number}, {month_text(it.month)}, {reason(it.bar)}"
    :needs_permission => "Held for permission"
    :too_long => "Too long for any planned issue"
    :writer_limit => "Its writer would appear too often"
    :no_room => "No room in the planned issues"
  }
}

pub fn reason(bar: Bar) -> Text {
  match bar {
    :permission => "for lack of permission"
    :pages(needed, allowed) => "for lack of pages ({pages(needed)} of {allowed})"
    :writer_limit => "by the writer's limit"
  }
}

pub table status_label(status: Status) -> Str {
  :reading     => "Undecided"
  :accepted(_) => "Accepted"
  :printed(_)  => "Printed"
  :declined    => "Declined"
  :withdrawn   => "Withdrawn"
}

// Sums a packet up, as in "2 accepted, 1 declined".
pub fn tally(packet: Packet) -> Text {
  var counts = Map<Text, Int>()
  for piece in packet.pieces { counts.get_or_insert(status_label(piece.status), 0) += 1 }

  counts.map((label, count) => "{count} {label.lower_ascii()}").join(", ")
}

pub fn limit(rule: WriterLimit) -> Text {
  most = "A writer has at most {rule.pieces_per_issue.with_noun("piece", "pieces")} in an issue"
  if rule.issues_off == 0 { return "{most}, and may be in every issue." }
  "{most}, and then sits out {rule.issues_off.with_noun("issue", "issues")}."
}
