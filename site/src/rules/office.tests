// A small magazine and all that its editor can do, for tests to draw. There are few names, titles
// and pages, so that pieces often compete.
import time { YearMonth }
import ./accepting
import ./fixtures { Few, day, month }
import ./intake { Consent, Entry }
import ./issues { Allowance, Issue, WriterLimit }
import ./joining
import ./outlook { Outlook }
import ./packets { Packet, SentLetter }
import ./people { Person }
import ./pieces { Genre, Permission, Piece, PieceId, Status }
import ./pins
import ./press { go_to_press }
import ./refusals { Refusal }
import ./register { Register }

pub type Name = ada | ben | gal | dov
pub type Title = dawn | noon | dusk

// A position in some list, which wraps around.
pub type Pick = Int where 0 <= it <= 23

// A number of months from the present one.
pub type Months = Int where 0 <= it <= 9

pub data Work { title: Title, genre: Genre, length: Few, writer: Name, translator: Name? }

pub type Step =
  | log(Work)
  | add(Pick, Work)
  | correct(Pick, Work)
  | accept(Pick, Months?)
  | decline(Pick)
  | withdraw(Pick)
  | reopen(Pick)
  | permit(Pick, Bool)
  | readdress(Pick, Name)
  | remove_piece(Pick)
  | remove_packet(Pick)
  | join(Pick, Pick)
  | send_letter(Pick)
  | unsend_letter(Pick)
  | rename(Pick, Name)
  | remove_person(Pick)
  | favor(Pick)
  | pin(Pick, issue: Pick?, is_for_packet: Bool)
  | plan(Months, Few, replacing: Pick?)
  | cancel(Pick)
  | press
  | set_limit(Few, Few)
  | wait(Few)

// The editor sets the limit, accepts these works, pins some, prints some issues, and then takes the
// steps.
pub data Story {
  limit: (Few, Few),
  backlog: [(Work, Months?); 10],
  pinned: [(Pick, Pick)?; 5],
  issues_printed: Few,
  steps: [Step; 20],
}

pub fn Story.all_steps(self) -> List<Step> {
  var steps: List<Step> = [:set_limit(@limit.0, @limit.1)]
  for months in [0, 1, 2, 4, 6, 8] { steps.push(:plan(months, months % 4, none)) }
  for at, (work, promise) in @backlog {
    steps += [:log(work), :permit(at, at % 3 > 0), :accept(at, promise)]
  }

  for (piece, issue) in @pinned.filter_map(it => it) { steps.push(:pin(piece, issue, false)) }

  steps + List.filled(@issues_printed, Step.press) + @steps
}

pub data Office { register: Register = Register(), this_month: YearMonth = month("2027-01") }

// The office at the story's end.
pub fn Story.played(self) -> Office {
  var office = Office {}
  for step in @all_steps() { office.attempt(step) }

  office
}

pub fn Office.outlook(self) -> Outlook { Outlook(@register, @this_month) }
pub fn Office.pieces(self) -> List<Piece> { @register.pieces_where(_ => true) }

pub fn Office.month_in(self, months: Int) -> YearMonth {
  @this_month.plus_months(months) else panic("a story is short")
}

pub fn Office.with_permissions(take self, is_granted: fn(Piece) -> Bool) -> Office {
  permission = Permission { granted_by: "The estate", granted_on: day("2027-01-06") }
  for piece in @pieces().filter(is_granted) {
    @register.amend(piece.id, it => it.set_permission(permission))
  }

  self
}

pub fn newly_threatened(before: Outlook, after: Outlook) -> List<Int> {
  already = before.threatened().map(it => it.id)
  after.threatened().filter(it => not already.has(it.id)).map(it => Int(it.id))
}

// Returns false if the step is refused, and then changes nothing, as on the page.
pub fn Office.attempt(edit self, step: Step) -> ignorable Bool {
  var changed = copy self
  changed.carry_out(step) catch Refusal(_) { return false }
  self = changed
  true
}

fn picked<T: Copy>(items: [T], pick: Pick) -> T {
  if items.is_empty() { fail Refusal.gone }
  items[pick % items.size]
}

pub fn Work.entry(self) -> Entry {
  Entry {
    title: @title.name,
    genre: @genre,
    pages: @length + 1,
    writer: @writer.name,
    translator: @translator?.name else "",
  }
}

pub fn Office.piece(self, pick: Pick) -> PieceId { picked(@pieces(), pick).id }
pub fn Office.packet(self, pick: Pick) -> Packet { picked(@register.packets, pick) }

pub fn Office.planned(self, pick: Pick) -> YearMonth {
  picked(@register.schedule.planned, pick).month
}

// The piece alone, or all the accepted pieces of its packet.
pub fn Office.to_pin(self, id: PieceId, is_for_packet: Bool) -> List<PieceId> {
  packet = @register.packet_of(id) else panic("each piece is in a packet")
  if is_for_packet { packet.accepted_pieces().map(it => it.id) } else { [id] }
}

fn Office.move(edit self, pick: Pick, status: Status) {
  id = @piece(pick)
  @register.set_status(id, status)
}

fn Office.carry_out(edit self, step: Step) {
  today = @this_month.first_day()
  match step {
    :log(work) => _ = intake.log_packet(edit @register, work.writer.name, today, [work.entry()])
    :add(pick, work) => intake.add_piece(edit @register, @packet(pick).id, work.entry())
    :correct(pick, work) => {
      piece = picked(@pieces(), pick)
      consent = Consent(@register, piece)
      intake.correct_piece(edit @register, piece.id, work.entry(), consent: consent)
    }
    :accept(pick, months) =>
      accepting.accept(edit @register, @piece(pick), months.map(it => @month_in(it)))
    :decline(pick) => @move(pick, :declined)
    :withdraw(pick) => @move(pick, :withdrawn)
    :reopen(pick) => @move(pick, :reading)
    :permit(pick, is_granted) => {
      granted = Permission { granted_by: "The estate", granted_on: today }
      @register.amend(
        @piece(pick),
        it => it.set_permission(if is_granted { granted } else { none }),
      )
    }
    :readdress(pick, name) =>
      intake.correct_packet(edit @register, @packet(pick).id, name.name, today)
    :remove_piece(pick) => @register.remove_piece(picked(@pieces(), pick))
    :remove_packet(pick) => @register.remove_packet(@packet(pick))
    :join(pick, other) => {
      packet = @packet(pick)
      chosen = picked(joining.others_from_sender(@register, packet), other)
      joining.join(edit @register, packet.id, chosen.id)
    }
    :send_letter(pick) => @register.mark_sent(@packet(pick).id, today)
    :unsend_letter(pick) => @register.packet(@packet(pick).id).mark_unsent()
    :rename(pick, name) => @register.update_person(Person {
      ..picked(@register.people, pick),
      name: name.name.upper_ascii(),
    })
    :remove_person(pick) => @register.remove_person(picked(@register.people, pick).id)
    :favor(pick) => {
      waiting = @outlook().waiting().map(it => it.id)
      favored = @piece(pick)
      if not waiting.has(favored) { fail Refusal.gone }
      accepting.reorder(edit @register, [favored] + waiting.filter(id => id != favored))
    }
    :pin(pick, issue, is_for_packet) => {
      ids = @to_pin(@piece(pick), is_for_packet)
      pins.pin(edit @register, ids, if issue is some(it) { some(@planned(it)) } else { none })
    }
    :plan(months, extra, replacing) => {
      allowance = Allowance { poetry: 3 + extra, fiction: 4, essay: 5 - extra, review: extra }
      old_month = if replacing is some(pick) { some(@planned(pick)) } else { none }
      pins.plan_issue(edit @register, Issue { month: @month_in(months), allowance }, old_month)
    }
    :cancel(pick) => {
      canceled = picked(@register.schedule.planned, pick)
      shown = pins.pinned_to(@register, canceled.month)
      pins.cancel_issue(edit @register, canceled, shown)
    }
    :press => {
      now = @outlook()
      next = picked(now.projection.lineups, 0)
      go_to_press(
        edit @register,
        next,
        @this_month,
        left_behind: now.blocked_from(next.issue.month),
      )
    }
    :set_limit(issues_off, more) => @register.limit = WriterLimit {
      issues_off,
      pieces_per_issue: more + 1,
    }
    :wait(months) => @this_month = @month_in(months)
  }
}
