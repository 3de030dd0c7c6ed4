// Short ways for tests to write dates, pieces and packets.
import time { Date, YearMonth }
import ./intake { Entry, log_packet }
import ./issues { Allowance, Issue, PageCount }
import ./packets { Packet, PacketId }
import ./people { PersonId }
import ./pieces { Acceptance, Genre, Pages, Permission, Piece, PieceId, Pin, Status, Translation }
import ./register { Register }

pub fn day(text: Str) -> Date { Date.parse(text) else panic("a test has a bad date") }
pub fn month(text: Str) -> YearMonth { YearMonth.parse(text) else panic("a test has a bad month") }

pub fn accepted(rank: Int, by: Str = "") -> Status {
  :accepted(Acceptance { rank, promised_by: YearMonth.parse(by) })
}

pub fn pinned(to: Str, order: Int, by: Str = "") -> Status {
  pin = Pin { month: month(to), order }
  :accepted(Acceptance { rank: 0, promised_by: YearMonth.parse(by), pin })
}

// Each piece has a writer of its own, unless one is named.
pub fn a_piece(
  id: Int,
  status: Status = :reading,
  pages: Pages = 1,
  genre: Genre = :poetry,
  writer: Int? = none,
) -> Piece {
  Piece {
    id: PieceId(id),
    title: "Piece {id}",
    genre,
    pages,
    writer: PersonId(writer else id),
    status,
  }
}

pub type Few = Int where 0 <= it <= 3

// A drawn poem of one to four pages, by one of four writers, which may be promised for a quarter of
// 2027.
pub data Poem { length: Few, writer: Few, quarter: Few? }

pub fn Poem.piece(self, id: Int, status: Status = :reading) -> Piece {
  a_piece(id, status, pages: @length + 1, writer: @writer + 1)
}

pub fn Poem.promised_by(self) -> YearMonth? {
  @quarter.map(it => YearMonth { year: 2027, month: (it + 1) * 3 })
}

pub fn a_packet(pieces: [Piece]) -> Packet {
  Packet(PacketId(1), PersonId(1), day("2027-01-05"), pieces)
}

pub fn translated(piece: Piece, has_permission: Bool) -> Piece {
  granted = Permission { granted_by: "The estate", granted_on: day("2027-01-06") }
  permission = if has_permission { some(granted) } else { none }
  Piece { ..piece, translation: Translation { translator: PersonId(99), permission } }
}

pub fn an_issue(when: Str, poetry: PageCount = 4, fiction: PageCount = 10) -> Issue {
  Issue { month: month(when), allowance: Allowance { poetry, fiction, essay: 0, review: 0 } }
}

// Issues 1 to 3 are planned for March, June and September 2027, and all the pieces share a packet.
pub fn a_register(pieces: [Piece]) -> Register {
  var register = Register { packets: [a_packet(pieces)], last_id: 100 }
  for when in ["2027-03", "2027-06", "2027-09"] { register.schedule.plan(an_issue(when)) }
  register
}

pub const a_translation = Entry {
  title: " Snow ",
  genre: :poetry,
  pages: 2,
  writer: "Vera",
  translator: "Lev",
}

// The ids that a new register gives to the first packet that is logged, and to its first piece.
pub const first_piece = PieceId(2)
pub const first_packet = PacketId(1)

// Lev has sent `a_translation`, and it has its permission.
pub fn with_one_translation() -> Register {
  var register = Register()
  _ = log_packet(edit register, "Lev", day("2027-01-05"), [a_translation])
  permission = Permission { granted_by: "Vera", granted_on: day("2027-01-06") }
  register.amend(first_piece, it => it.set_permission(permission))
  register
}
