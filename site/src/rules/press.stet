// Sending the next issue to press.
import time { YearMonth }
import ./outlook { Outlook }
import ./pieces { Piece }
import ./pins { have_same_pins }
import ./projection { Lineup }
import ./refusals { Refusal }
import ./register { Register }

// Prints the next issue with the pieces that are projected into it, and unpins those that are
// blocked from it. The caller names both as it showed them, so that nothing else is done if the
// register has changed since.
pub fn go_to_press(
  edit register: Register,
  shown: Lineup,
  this_month: YearMonth,
  left_behind: [Piece] = [],
) {
  // No piece is printed in another issue than the one that it's pinned to.
  claim if succeeds {
    every piece in shown.pieces {
      if piece.pin() is some(pin) { pin.month == shown.issue.month }
    }
  }

  now = Outlook(register, this_month)
  is_as_shown = now.projection.lineups.first() == shown
    and have_same_pins(now.blocked_from(shown.issue.month), left_behind)
  if not is_as_shown { fail Refusal.lineup_changed }

  for piece in left_behind { register.set_pin(piece.id, none) }
  for piece in shown.pieces { register.set_status(piece.id, :printed(shown.issue.month)) }
  register.schedule.close_next()
}
