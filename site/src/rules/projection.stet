// Projects accepted pieces into future issues. The rules are claims on `Projection`, so they hold
// in whatever order the pieces and the issues are tried.
import time { YearMonth }
import ./issues { Issue, WriterLimit }
import ./people { PersonId }
import ./pieces { Genre, Piece }

// An issue and the pieces that are projected into it. It's `expected` in its own month, or in the
// present one if it's overdue.
pub data Lineup { key number: Int, issue: Issue, expected: YearMonth, pieces: List<Piece> = [] }

pub fn Lineup.pages_used(self, genre: Genre) -> Int {
  @pieces.sum(piece => if piece.genre == genre { Int(piece.pages) } else { 0 })
}

pub fn Lineup.has_room_for(self, piece: Piece) -> Bool {
  @pages_used(piece.genre) + piece.pages <= @issue.allowance.pages_for(piece.genre)
}

// A writer's work in an issue that's already printed. The latest of those is one issue ago.
pub data Appearance { writer: PersonId, issues_ago: Size }

pub type Projection {
  pub readonly limit: WriterLimit,
  pub readonly past: List<Appearance>,
  pub readonly lineups: List<Lineup>,
  pub readonly left_out: List<Piece> = [],
}
  // No genre runs over its pages in any issue.
  claim every lineup in @lineups {
    every genre: Genre {
      lineup.pieces.sum(piece => if piece.genre == genre { Int(piece.pages) } else { 0 })
        <= lineup.issue.allowance.pages_for(genre)
    }
  }
  // Every translation in an issue has its permission.
  claim every lineup in @lineups {
    every piece in lineup.pieces {
      if piece.translation is some(translation) { translation.permission is not none }
    }
  }
  // No writer has too many pieces in one issue.
  claim every lineup in @lineups {
    every writer: PersonId {
      lineup.pieces.count(piece => piece.writer == writer) <= @limit.pieces_per_issue
    }
  }
  // A writer sits out enough issues between two that are projected.
  claim every later in 0..@lineups.size {
    every earlier in 0..later {
      every a in @lineups[earlier].pieces {
        every b in @lineups[later].pieces {
          a.writer != b.writer or later - earlier - 1 >= @limit.issues_off
        }
      }
    }
  }
  // They also sit out enough after one that's already printed.
  claim every at, lineup in @lineups {
    every piece in lineup.pieces {
      every seen in @past {
        seen.writer != piece.writer or seen.issues_ago - 1 + at >= @limit.issues_off
      }
    }
  }
  // A pinned piece is in no issue but its own.
  claim every lineup in @lineups {
    every piece in lineup.pieces {
      if piece.status is :accepted(acceptance) and acceptance.pin is some(pin) {
        pin.month == lineup.issue.month
      }
    }
  }

// Whether one of those rules would be broken if this piece joined the lineup at this position.
pub spec fn Projection.rules_out(self, piece: Piece, at: Size) -> Bool {
  require at < @lineups.size

  joined = @lineups[at].pieces + [piece]
  pages = joined.sum(it => if it.genre == piece.genre { Int(it.pages) } else { 0 })
  is_too_close = any other, lineup in @lineups {
    other != at
      and max(other, at) - min(other, at) - 1 < @limit.issues_off
      and any it in lineup.pieces { it.writer == piece.writer }
  }

  is_too_soon = any seen in @past {
    seen.writer == piece.writer and seen.issues_ago - 1 + at < @limit.issues_off
  }

  pages > @lineups[at].issue.allowance.pages_for(piece.genre)
    or (piece.translation is some(translation) and translation.permission is none)
    or joined.count(it => it.writer == piece.writer) > @limit.pieces_per_issue
    or is_too_close
    or is_too_soon
    or (piece.pin() is some(pin) and pin.month != @lineups[at].issue.month)
}

// Whether `other` is pinned, and its pin is no newer than this piece's.
pub spec fn is_pinned_ahead(other: Piece, piece: Piece) -> Bool {
  other.pin() is some(theirs) and piece.pin() is some(own) and theirs.order <= own.order
}

// Whether this piece would be kept out of the lineup even if no unpinned piece or newer pin held
// any place at all.
pub spec fn Projection.older_pins_rule_out(self, piece: Piece, at: Size) -> Bool {
  require at < @lineups.size

  there = @lineups[at].pieces
  pages = there.sum(it => if is_pinned_ahead(it, piece) and it.genre == piece.genre {
    Int(it.pages)
  } else {
    0
  })

  places = there.count(it => is_pinned_ahead(it, piece) and it.writer == piece.writer)
  is_too_close = any other, lineup in @lineups {
    other != at
      and max(other, at) - min(other, at) - 1 < @limit.issues_off
      and any it in lineup.pieces { is_pinned_ahead(it, piece) and it.writer == piece.writer }
  }

  is_too_soon = any seen in @past {
    seen.writer == piece.writer and seen.issues_ago - 1 + at < @limit.issues_off
  }

  piece.lacks_permission()
    or pages + piece.pages > @lineups[at].issue.allowance.pages_for(piece.genre)
    or places >= @limit.pieces_per_issue
    or is_too_close
    or is_too_soon
}

// No pinned piece has lost its place to an unpinned piece or a newer pin.
pub spec fn Projection.honors_pins(self) -> Bool {
  every piece in @left_out {
    every at, lineup in @lineups {
      if piece.pin()?.month == lineup.issue.month { @older_pins_rule_out(piece, at) }
    }
  }
}

// Whether the limit lets this writer have one more piece in the lineup at this position.
fn Projection.admits(self, writer: PersonId, at: Size) -> Bool {
  require at < @lineups.size

  off = @limit.issues_off
  if @past.any(seen => seen.writer == writer and seen.issues_ago + at <= off) { return false }
  for other, lineup in @lineups {
    is_near = other != at and at - off <= other <= at + off
    if is_near and lineup.pieces.any(piece => piece.writer == writer) { return false }
  }

  @lineups[at].pieces.count(piece => piece.writer == writer) < @limit.pieces_per_issue
}

fn Projection.can_take(self, piece: Piece, at: Size) -> Bool {
  require at < @lineups.size
  claim result == not @rules_out(piece, at)

  if piece.pin() is some(pin) and pin.month != @lineups[at].issue.month { return false }
  not piece.lacks_permission() and @lineups[at].has_room_for(piece) and @admits(piece.writer, at)
}

spec fn keeps_promise(lineup: Lineup, piece: Piece) -> Bool {
  piece.status is :accepted(acceptance)
    and acceptance.promised_by is some(month)
    and lineup.expected <= month
}

// A piece takes the first issue that's open to it. But a promised piece takes the last one that
// keeps its promise, which leaves the earlier pages to those that have waited longer.
fn Projection.best_issue(self, piece: Piece) -> Size? {
  claim if result is some(at) { at < @lineups.size and @can_take(piece, at) }
  claim if result is none {
    every at in 0..@lineups.size { not @can_take(piece, at) }
  }

  // It's never given a late issue while one that's in time is open, and never waits needlessly.
  claim if result is some(chosen) {
    every at, lineup in @lineups {
      if @can_take(piece, at) {
        if keeps_promise(lineup, piece) {
          keeps_promise(@lineups[chosen], piece) and chosen >= at
        } else {
          keeps_promise(@lineups[chosen], piece) or chosen <= at
        }
      }
    }
  }

  var best: Size? = none
  for at, lineup in @lineups {
    is_in_time = piece.promised_by() is some(promised) and lineup.expected <= promised
    if (best is none or is_in_time) and @can_take(piece, at) { best = at }
  }

  best
}

pub spec fn Projection.times_listed(self, piece: Piece) -> Int {
  @lineups.sum(lineup => lineup.pieces.count_of(piece)) + @left_out.count_of(piece)
}

fn Projection.place(edit self, piece: Piece) {
  claim if (old self).best_issue(piece) is some(at) {
    @lineups[at].pieces == (old @lineups)[at].pieces + [piece]
  }

  spec is_its_turn = every lineup in old @lineups {
    every placed in lineup.pieces { piece.pin() is none or is_pinned_ahead(placed, piece) }
  }

  claim if is_its_turn and (old self).honors_pins() { @honors_pins() }

  if @best_issue(piece) is some(at) {
    @lineups[at].pieces.push(piece)
  } else {
    @left_out.push(piece)
  }
}

// Fills empty lineups from the queue, whose first piece gets first choice.
pub fn project(
  queue: [Piece],
  lineups: [Lineup],
  past: [Appearance],
  limit: WriterLimit,
) -> Projection {
  require every lineup in lineups { lineup.pieces.is_empty() }

  // The pinned pieces come first, beginning with the oldest pin.
  proved require every later, piece in queue {
    every earlier in 0..later {
      piece.pin() is none or is_pinned_ahead(queue[earlier], piece)
    }
  }

  // The rules are kept for the issues, the history and the limit that were given.
  claim result.limit == limit and result.past == past and result.lineups.size == lineups.size
  claim every at, lineup in lineups { Lineup { ..result.lineups[at], pieces: [] } == lineup }

  // No piece is lost, run twice or made up.
  claim every piece: Piece { result.times_listed(piece) == queue.count_of(piece) }

  // A piece is left out only if it would break a rule in every issue.
  claim every piece in result.left_out {
    every at in 0..lineups.size { result.rules_out(piece, at) }
  }

  claim result.honors_pins()

  var projection = Projection { limit, past, lineups }
  for turn, piece in queue {
    invariant every lineup in projection.lineups {
      every placed in lineup.pieces { queue[..turn].has(placed) }
    }

    projection.place(piece)
  }

  projection
}
