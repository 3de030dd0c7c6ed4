part of joining

// The projection doesn't depend on which packets the pieces are in.
pub proof fn regrouping_moves_nothing(before: Register, after: Register, this_month: YearMonth) {
  require identical(after, Register { ..before, packets: after.packets })
  require every piece: Piece { after.times_entered(piece) == before.times_entered(piece) }
  require has_distinct_ids(before)

  claim if Outlook(before, this_month) returns was and Outlook(after, this_month) returns now {
    now.queue == was.queue and now.projection == was.projection
  }

  if Outlook(before, this_month) returns was and Outlook(after, this_month) returns now {
    if appearances(before) returns x and appearances(after) returns y {
      if in_print(before) returns a and in_print(after) returns b { same_by_id(a, b) }
      prove x == y
    }

    prove every piece: Piece { was.queue.count_of(piece) == now.queue.count_of(piece) }
    prove every piece in now.queue {
      now.queue.count_of(piece) > 0 and before.times_entered(piece) > 0
    }

    same_by_turn(was.queue, now.queue)
  }
}

// Pieces with distinct ids have only one order by id, and only one by turn.
proof fn same_by_id(a: [Piece], b: [Piece]) {
  require is_permutation(a, b)
  require every x in b {
    every y in b { x.id != y.id or x == y }
  }

  require every at in 1..a.size { Int(a[at - 1].id) <= Int(a[at].id) }
  require every at in 1..b.size { Int(b[at - 1].id) <= Int(b[at].id) }
  claim a == b

  permutation_sorted(a, b, (x, y) => Int(x.id) < Int(y.id))
}

proof fn same_by_turn(a: [Piece], b: [Piece]) {
  require is_permutation(a, b)
  require every x in b {
    every y in b { x.id != y.id or x == y }
  }

  require is_in_turn(a) and is_in_turn(b)
  claim a == b

  permutation_sorted(a, b, (x, y) => turn_of(x) < turn_of(y))
}
