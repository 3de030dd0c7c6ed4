// A piece is one poem, story, essay or review, with what its readers said and what became of it.
import time { Date, YearMonth }
import ./people { PersonId }

pub type PieceId = distinct Int
pub type Pages = Int where 1 <= it <= 999, "Give a length from 1 to 999 pages."

pub table Genre | label: Str | noun: Str | usual_pages: Pages {
  poetry        | "Poetry"   | "poem"    | 2
  fiction       | "Fiction"  | "story"   | 8
  essay         | "Essays"   | "essay"   | 6
  review        | "Reviews"  | "review"  | 3
}

pub table Vote | label: Str {
  yes          | "Yes"
  maybe        | "Maybe"
  no           | "No"
}

pub data Verdict { key reader: Text, vote: Vote, note: Text = "" }

pub data Permission { granted_by: Text, granted_on: Date }
pub data Translation { translator: PersonId, permission: Permission? = none }

// Holds a piece to the issue that's planned for `month`. A lower `order` is an older pin.
pub data Pin { month: YearMonth, order: Int }

// A promise is kept if the piece runs in that month or sooner. A lower `rank` is nearer the front
// of the queue for pages.
pub data Acceptance { rank: Int, promised_by: YearMonth? = none, pin: Pin? = none }

pub type Status = reading | accepted(Acceptance) | declined | withdrawn | printed(YearMonth)

// The `writer` of a translation is the author of the original.
pub data Piece {
  key id: PieceId,
  title: Text,
  genre: Genre,
  pages: Pages,
  writer: PersonId,
  translation: Translation? = none,
  verdicts: List<Verdict> = [],
  status: Status = :reading,
}

pub fn Piece.lacks_permission(self) -> Bool {
  @translation is some(translation) and translation.permission is none
}

pub fn Piece.promised_by(self) -> YearMonth? {
  :accepted(acceptance) = @status else return none
  acceptance.promised_by
}

pub fn Piece.pin(self) -> Pin? {
  :accepted(acceptance) = @status else return none
  acceptance.pin
}

pub fn Piece.with_pin(self, pin: Pin?) -> Piece {
  :accepted(acceptance) = @status else panic("only an accepted piece is pinned")
  Piece { ..self, status: :accepted(Acceptance { ..acceptance, pin }) }
}

pub fn Piece.rank(self) -> Int {
  :accepted(acceptance) = @status else panic("only an accepted piece is in the queue")
  acceptance.rank
}

// Someone who translates their own work is listed once.
pub fn Piece.people(self) -> List<PersonId> {
  translator = @translation?.translator else @writer
  if translator == @writer { [@writer] } else { [@writer, translator] }
}

pub fn Piece.set_permission(edit self, take permission: Permission?) {
  if edit @translation is some(translation) { translation.permission = permission }
}

pub table Opinion | label: Str {
  unread          | "Unread"
  in_favor        | "Readers in favor"
  against         | "Readers against"
  split           | "Readers split"
  unsure          | "Readers unsure"
}

// One yes against one no is an argument, however the other readers voted.
pub fn Piece.opinion(self) -> Opinion {
  if @verdicts.is_empty() { return :unread }
  opinion_of(@verdicts.any(it => it.vote == :yes), @verdicts.any(it => it.vote == :no))
}

table opinion_of(has_yes: Bool, has_no: Bool) -> Opinion {
  true  | true  => :split
  true  | false => :in_favor
  false | true  => :against
  false | false => :unsure
}
