// A slow, plain projection, written from README.md. It shares no code with the real one, and keeps
// the queue and the pins as lists of its own, so it doesn't rely on what the pieces have recorded.
import time { YearMonth }
import ./office { Office, Step, Story }
import ./pieces { Piece, PieceId }
import ./prospects { Bar, Block, Slot }

// `at` counts from the first printed issue.
data Placed { piece: Piece, at: Int }

data Pinned { id: PieceId, month: YearMonth }
data Fate { piece: Piece, slot: Slot?, block: Block? }

// Returns the first rule that keeps the piece out of this issue.
fn bar_at(office: Office, placed: [Placed], piece: Piece, at: Int) -> Bar? {
  if piece.translation is some(translation) and translation.permission is none {
    return :permission
  }

  (schedule, limit) = (office.register.schedule, office.register.limit)
  allowance = schedule.planned[at - schedule.printed.size].allowance
  allowed =
    [allowance.poetry, allowance.fiction, allowance.essay, allowance.review][Int(piece.genre)]
  used = placed
    .filter(it => it.at == at and it.piece.genre == piece.genre)
    .sum(it => Int(it.piece.pages))
  if used + piece.pages > allowed { return :pages(used + piece.pages, allowed) }

  theirs = placed.filter(it => it.piece.writer == piece.writer)
  is_within_limit = theirs.count(it => it.at == at) < limit.pieces_per_issue
    and theirs.all(it => it.at == at or (it.at - at).abs() > limit.issues_off)
  if is_within_limit { none } else { :writer_limit }
}

fn slot_at(office: Office, at: Int) -> Slot {
  schedule = office.register.schedule
  month = max(schedule.planned[at - schedule.printed.size].month, office.this_month)
  Slot { number: schedule.first_number + at, month }
}

// Returns each accepted piece's fate, in the order in which they choose.
fn plain_projection(office: Office, queue: [PieceId], pins: [Pinned]) -> List<Fate> {
  (schedule, pieces) = (office.register.schedule, office.pieces())
  var placed = List<Placed>()
  for at, issue in schedule.printed {
    for piece in pieces {
      if piece.status == :printed(issue.month) { placed.push(Placed { piece, at }) }
    }
  }

  var fates = List<Fate>()
  for pin in pins {
    piece = pieces.first_where(it => it.id == pin.id) else panic("a pin goes with its piece")
    at = (schedule.printed + schedule.planned).find_where(it => it.month == pin.month) else {
      panic("a pin goes with its issue")
    }

    if bar_at(office, placed, piece, at) is some(bar) {
      block = Block { number: schedule.first_number + at, month: pin.month, bar }
      fates.push(Fate { piece, slot: none, block })
    } else {
      placed.push(Placed { piece, at })
      fates.push(Fate { piece, slot: slot_at(office, at), block: none })
    }
  }

  accepted = queue
    .filter(id => not pins.any(pin => pin.id == id))
    .flat_map(id => pieces.filter(it => it.id == id and it.status is :accepted(_)))
  promised = accepted
    .filter(it => it.promised_by() is not none)
    .sorted_by(it => it.promised_by() else office.this_month)
  for piece in promised + accepted.filter(it => it.promised_by() is none) {
    var open = List<Int>()
    for later in 0..schedule.planned.size {
      at = schedule.printed.size + later
      if bar_at(office, placed, piece, at) is none { open.push(at) }
    }

    in_time = open.filter(at => piece.promised_by() is some(by) and slot_at(office, at).month <= by)
    choice = if in_time.is_empty() { open.first() } else { in_time.last() }
    if choice is some(at) { placed.push(Placed { piece, at }) }
    fates.push(Fate { piece, slot: choice.map(at => slot_at(office, at)), block: none })
  }

  fates
}

// A new promise goes to the front, and so does a favored piece. Any other acceptance goes to the
// back, unless the piece is already waiting there.
fn follow(edit queue: List<PieceId>, before: Office, step: Step) {
  (:accept(pick, _) | :favor(pick)) = step else return
  id = before.piece(pick)
  is_waiting = before.pieces().any(
    it => it.id == id and it.status is :accepted(acceptance) and acceptance.promised_by is none
  )
  others = queue.filter(other => other != id)
  if step is not :accept(_, none) {
    queue = [id] + others
  } else if not is_waiting {
    queue = others + [id]
  }
}

// Keeps the pins in order, with the oldest first.
fn follow_pins(edit pins: List<Pinned>, before: Office, step: Step) {
  match step {
    :pin(pick, issue, is_for_packet) => {
      to = if issue is some(it) { some(before.planned(it)) } else { none }
      for id in before.to_pin(before.piece(pick), is_for_packet) {
        if pins.any(pin => pin.id == id and pin.month == to) { continue }
        pins.retain(pin => pin.id != id)
        if to is some(month) { pins.push(Pinned { id, month }) }
      }
    }
    :withdraw(pick) | :reopen(pick) | :remove_piece(pick) => {
      id = before.piece(pick)
      pins.retain(pin => pin.id != id)
    }
    :remove_packet(pick) => {
      gone = before.packet(pick).pieces.map(it => it.id)
      pins.retain(pin => not gone.has(pin.id))
    }
    :plan(months, _, some(pick)) => for edit pin in pins {
      if pin.month == before.planned(pick) { pin.month = before.month_in(months) }
    }
    :cancel(pick) => pins.retain(pin => pin.month != before.planned(pick))
    :press => pins.retain(pin => pin.month != before.planned(0))
    else => {}
  }
}

test "whatever the editor does, the outlook agrees with a plain projection" (story: Story) {
  var office = Office {}, queue = List<PieceId>(), pins = List<Pinned>()
  for step in story.all_steps() {
    before = copy office
    if not office.attempt(step) { continue }
    follow(edit queue, before, step)
    follow_pins(edit pins, before, step)

    (outlook, fates) = (office.outlook(), plain_projection(office, queue, pins))
    expect fates == outlook.queue.map(piece => {
      prospect = outlook.prospect(piece)
      block = if prospect is :blocked(it) { some(it) } else { none }
      Fate { piece, slot: prospect.slot(), block }
    })

    late = fates.filter(
      fate => fate.piece.promised_by() is some(by)
        and not (fate.slot is some(it) and it.month <= by)
    )
    expect outlook.threatened() == late.map(it => it.piece)
    expect outlook.blocked() == fates.filter(it => it.block is not none).map(it => it.piece)
    expect outlook.waiting().map(it => it.id)
      == queue.filter(id => fates.any(it => it.piece.id == id and it.piece.promised_by() is none))
  }
}
