// What the magazine has printed, and whom that holds to the limit on appearances.
import ./fidelity { is_history_of }
import ./issues { Issue, WriterLimit }
import ./pieces { Piece }
import ./projection { Appearance, Lineup }
import ./register { Register }

// The issues that have gone to press, with what ran in each.
pub fn printed_lineups(register: Register) -> List<Lineup> {
  printed = in_print(register)
  var lineups = List<Lineup>()
  for at, issue in register.schedule.printed {
    pieces = printed.filter(piece => piece.status == :printed(issue.month))
    number = register.schedule.first_number + at
    lineups.push(Lineup { number, issue, expected: issue.month, pieces })
  }

  lineups
}

// The printed pieces that are recent enough for their writers to be sitting out.
pub fn appearances(register: Register) -> List<Appearance> {
  claim is_history_of(result, register)
  claim result == appearances_of(in_print(register), register.schedule.printed, register.limit)

  appearances_of(in_print(register), register.schedule.printed, register.limit)
}

// The printed pieces in the order in which they were logged, which joining packets can't change.
pub fn in_print(register: Register) -> List<Piece> {
  claim every piece: Piece {
    result.count_of(piece)
      == if piece.status is :printed(_) { register.times_entered(piece) } else { 0 }
  }

  claim every packet in register.packets {
    every piece in packet.pieces {
      if piece.status is :printed(_) { result.has(piece) }
    }
  }

  claim every piece in result {
    any packet in register.packets { packet.pieces.has(piece) }
  }

  claim every at in 1..result.size { Int(result[at - 1].id) <= Int(result[at].id) }

  register.pieces_where(piece => piece.status is :printed(_)).sorted_by(piece => Int(piece.id))
}

fn appearances_of(pieces: [Piece], printed: [Issue], limit: WriterLimit) -> List<Appearance> {
  claim every piece in pieces {
    if piece.status is :printed(month) {
      ago = printed.count(issue => issue.month >= month)
      ago > limit.issues_off
        or any seen in result { seen.writer == piece.writer and seen.issues_ago == ago }
    }
  }

  claim every seen in result {
    any piece in pieces {
      piece.writer == seen.writer
        and piece.status is :printed(month)
        and seen.issues_ago == printed.count(issue => issue.month >= month)
    }
  }

  var found = List<Appearance>()
  for piece in pieces {
    :printed(month) = piece.status else continue
    issues_ago = printed.count(issue => issue.month >= month)
    if issues_ago <= limit.issues_off {
      found.push(Appearance { writer: piece.writer, issues_ago })
    }
  }

  found
}
