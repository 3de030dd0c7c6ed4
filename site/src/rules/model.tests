// A slow, plain projection, written from README.md. It shares no code with the real one, and keeps
// the queue as a list of its own, so it doesn't rely on the pieces' ranks.
import ./office { Office, Step, Story }
import ./outlook { Slot }
import ./pieces { Piece, PieceId }

// `at` counts from the first printed issue.
data Placed { piece: Piece, at: Int }

fn is_allowed(office: Office, placed: [Placed], piece: Piece, at: Int) -> Bool {
  if piece.translation is some(translation) and translation.permission is none { return false }

  (schedule, limit) = (office.register.schedule, office.register.limit)
  allowance = schedule.planned[at - schedule.printed.size].allowance
  allowed =
    [allowance.poetry, allowance.fiction, allowance.essay, allowance.review][Int(piece.genre)]
  used = placed
    .filter(it => it.at == at and it.piece.genre == piece.genre)
    .sum(it => Int(it.piece.pages))
  theirs = placed.filter(it => it.piece.writer == piece.writer)
  used + piece.pages <= allowed
    and theirs.count(it => it.at == at) < limit.pieces_per_issue
    and theirs.all(it => it.at == at or (it.at - at).abs() > limit.issues_off)
}

fn slot_at(office: Office, at: Int) -> Slot {
  schedule = office.register.schedule
  month = max(schedule.planned[at - schedule.printed.size].month, office.this_month)
  Slot { number: schedule.first_number + at, month }
}

// Returns each accepted piece's slot, in the order in which they choose.
fn plain_projection(office: Office, queue: [PieceId]) -> List<(Piece, Slot?)> {
  (schedule, pieces) = (office.register.schedule, office.pieces())
  var placed = List<Placed>()
  for at, issue in schedule.printed {
    for piece in pieces {
      if piece.status == :printed(issue.month) { placed.push(Placed { piece, at }) }
    }
  }

  accepted = queue.flat_map(id => pieces.filter(it => it.id == id and it.status is :accepted(_)))
  promised = accepted
    .filter(it => it.promised_by() is not none)
    .sorted_by(it => it.promised_by() else office.this_month)
  var slots = List<(Piece, Slot?)>()
  for piece in promised + accepted.filter(it => it.promised_by() is none) {
    var open = List<Int>()
    for later in 0..schedule.planned.size {
      at = schedule.printed.size + later
      if is_allowed(office, placed, piece, at) { open.push(at) }
    }

    in_time = open.filter(at => piece.promised_by() is some(by) and slot_at(office, at).month <= by)
    choice = if in_time.is_empty() { open.first() } else { in_time.last() }
    if choice is some(at) { placed.push(Placed { piece, at }) }
    slots.push((piece, choice.map(at => slot_at(office, at))))
  }

  slots
}

// A new promise goes to the front, and so does a favored piece. Any other acceptance goes to the
// back, unless the piece is already waiting there.
fn follow(edit queue: List<PieceId>, before: Office, step: Step) {
  (:accept(pick, _) | :favor(pick)) = step else return
  id = before.piece(pick)
  is_waiting = before.pieces()
    .any(it => it.id == id and it.status is :accepted(terms) and terms.promised_by is none)
  others = queue.filter(other => other != id)
  if step is not :accept(_, none) {
    queue = [id] + others
  } else if not is_waiting {
    queue = others + [id]
  }
}

test "whatever the editor does, the outlook agrees with a plain projection" (story: Story) {
  var office = Office {}, queue = List<PieceId>()
  for step in story.all_steps() {
    before = copy office
    if not office.attempt(step) { continue }
    follow(edit queue, before, step)

    (outlook, slots) = (office.outlook(), plain_projection(office, queue))
    expect outlook.queue.map(piece => (piece, outlook.prospect(piece).slot())) == slots
    late = slots.filter(
      ((piece, slot)) => piece.promised_by() is some(by)
        and not (slot is some(it) and it.month <= by)
    )
    expect outlook.threatened() == late.map(it => it.0)
  }
}
