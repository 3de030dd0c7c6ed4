// A projection keeps its rules for whatever limit, issues and history it's given. This says what it
// means for those to be the register's own, which is claimed of the outlook and of each forecast.
import time { YearMonth }
import ./projection { Appearance, Lineup, Projection }
import ./register { Register }

pub spec fn goes_by(projection: Projection, register: Register, this_month: YearMonth) -> Bool {
  projection.limit == register.limit
    and are_planned_in(projection.lineups, register, this_month)
    and is_history_of(projection.past, register)
}

// Whichever register and month the `real` projection goes by, the `supposed` one does too. So a
// forecast has the editor's own limit, her issues and all that she has printed.
pub spec fn goes_by_the_same(supposed: Projection, real: Projection) -> Bool {
  every register: Register {
    every month: YearMonth {
      if goes_by(real, register, month) { goes_by(supposed, register, month) }
    }
  }
}

pub spec fn are_planned_in(lineups: [Lineup], register: Register, this_month: YearMonth) -> Bool {
  schedule = register.schedule
  lineups.size == schedule.planned.size and every at, issue in schedule.planned {
    lineups[at].issue == issue
      and lineups[at].number == schedule.first_number + schedule.printed.size + at
      and lineups[at].expected == if issue.month < this_month { this_month } else { issue.month }
  }
}

// No printed piece that's recent enough to matter is forgotten, and none is made up.
pub spec fn is_history_of(past: [Appearance], register: Register) -> Bool {
  remembers_all(past, register) and every seen in past { is_on_record(seen, register) }
}

spec fn remembers_all(past: [Appearance], register: Register) -> Bool {
  every packet in register.packets {
    every piece in packet.pieces {
      if piece.status is :printed(month) {
        ago = register.schedule.printed.count(issue => issue.month >= month)
        ago > register.limit.issues_off
          or any seen in past { seen.writer == piece.writer and seen.issues_ago == ago }
      }
    }
  }
}

spec fn is_on_record(seen: Appearance, register: Register) -> Bool {
  any packet in register.packets {
    any piece in packet.pieces {
      piece.writer == seen.writer
        and piece.status is :printed(month)
        and seen.issues_ago == register.schedule.printed.count(issue => issue.month >= month)
    }
  }
}

// No writer is projected too soon after any of the register's printed pieces. They've sat out the
// issues printed since, and go on to sit out the planned ones before this lineup.
pub proof fn printed_writers_sit_out(
  projection: Projection,
  register: Register,
  this_month: YearMonth,
) {
  require goes_by(projection, register, this_month)

  claim every packet in register.packets {
    every printed in packet.pieces {
      if printed.status is :printed(month) {
        since = register.schedule.printed.count(issue => issue.month > month)
        every at, lineup in projection.lineups {
          every piece in lineup.pieces {
            piece.writer != printed.writer or since + at >= register.limit.issues_off
          }
        }
      }
    }
  }

  // No two printed issues share a month.
  prove every month: YearMonth {
    register.schedule.printed.count(issue => issue.month >= month)
      <= register.schedule.printed.count(issue => issue.month > month) + 1
  }
}
