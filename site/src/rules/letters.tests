import time { YearMonth }
import ./dates { month_text }
import ./fixtures { a_packet, a_piece, accepted, month, translated }
import ./people { PersonId }

fn letter_for(pieces: [Piece], language: Language = :english, note: Str = "") -> Text? {
  var packet = a_packet(pieces)
  packet.note = note
  recipient = Person { id: PersonId(1), name: "Ruth", language }
  compose(packet, recipient, Signature { magazine: "Mirpeset", editor: "Dafna" })
}

test "a letter groups the pieces by their answers, with their promises and conditions" {
  pieces = [
    a_piece(1, status: :withdrawn),
    a_piece(2, status: accepted(0, by: "2027-06")),
    a_piece(3, status: :declined),
    translated(a_piece(4, status: accepted(1)), false),
    translated(a_piece(5, status: :declined), false),
    a_piece(6, status: :printed(month("2027-03"))),
  ]
  expected = """
    Dear Ruth,

    Thank you for sending your work to Mirpeset. It reached us on 5 January 2027.

    We are delighted to accept:
    • “Piece 2”, to appear by June 2027
    • “Piece 4”, provided that we receive the rights holder's permission
    • “Piece 6”, in our issue of March 2027

    We read with care, but are unable to find a place for:
    • “Piece 3”
    • “Piece 5”

    As you asked, we have withdrawn:
    • “Piece 1”

    Do send more.

    With best wishes,
    Dafna
    Mirpeset
    """
  expect letter_for(pieces, note: " Do send more.\n") == expected
}

test "a Hebrew letter has Hebrew dates, and no heading without pieces" {
  expected = """
    שלום Ruth,

    תודה ששלחת מיצירותיך לכתב העת Mirpeset. פנייתך הגיעה אלינו ב־5 בינואר 2027.

    אנו שמחים לקבל לפרסום את:
    • „Piece 1”, לפרסום עד דצמבר 2027

    בברכה,
    Dafna
    Mirpeset
    """
  expect letter_for([a_piece(1, status: accepted(0, by: "2027-12"))], language: :hebrew) == expected
}

test "the words name each piece exactly once" (
  first: Status,
  rest: List<Status>,
  language: Language,
) {
  var pieces: List<Piece> = [a_piece(0, status: first)]
  for status in rest {
    if status != :reading { pieces.push(a_piece(pieces.size, status)) }
  }

  letter = letter_for(pieces, language)
  expect (letter is none) == (first == :reading)
  entries = (letter else return).lines().filter(line => line.starts_with("•"))
  expect entries.size == pieces.size
  for piece in pieces {
    expect entries.count(line => line.contains("{piece.title}”")) == 1
  }
}

// The headings are written out again here, so that two can't be swapped unnoticed.
table heading_for(language: Language, status: Status) -> Str {
  _        | :reading                    => "No letter has an undecided piece."
  :english | :accepted(_) or :printed(_) => "We are delighted to accept:"
  :english | :declined                   => "We read with care, but are unable to find a place for:"
  :english | :withdrawn                  => "As you asked, we have withdrawn:"
  :hebrew  | :accepted(_) or :printed(_) => "אנו שמחים לקבל לפרסום את:"
  :hebrew  | :declined                   => "קראנו בעיון, אך לצערנו לא נוכל לפרסם את:"
  :hebrew  | :withdrawn                  => "לבקשתך, הסרנו מהדיון את:"
}

// Reads a letter as its recipient would, and returns each mention of a title: the heading that it's
// under, and the rest of its line.
fn mentions(letter: Str, title: Str) -> List<(Text, Text)> {
  var found = List<(Text, Text)>()
  for paragraph in letter.split_text("\n\n") {
    lines = paragraph.lines()
    for line in lines {
      if line.cut_text("{title}”").1 is some(rest) { found.push((lines[0], rest)) }
    }
  }

  found
}

test "each piece is under its own answer's heading, with its own date and condition" (
  drawn: List<(Status, Bool?)>,
  language: Language,
) {
  var pieces = List<Piece>()
  for (status, has_permission) in drawn {
    piece = a_piece(pieces.size, status)
    if status != :reading {
      pieces.push(has_permission.map(it => translated(piece, it)) else piece)
    }
  }

  if pieces.is_empty() { return }
  letter = letter_for(pieces, language) else panic("the packet is decided")
  for piece in pieces {
    found = mentions(letter, piece.title)
    expect found.map(it => it.0) == [heading_for(language, piece.status)]

    remarks = found[0].1.split_text(", ").list()[1..]
    date: YearMonth? = match piece.status {
      :accepted(acceptance) => acceptance.promised_by
      :printed(when) => when
      else => none
    }

    is_held =
      piece.status is :accepted(_) and piece.translation is some(it) and it.permission is none
    expect remarks.size == [date is not none, is_held].count(it => it)
    if date is some(when) { expect remarks[0].ends_with(" {month_text(when, language)}") }
    expect remarks.any(it => it.contains("permission") or it.contains("אישור")) == is_held
  }
}

test "a Hebrew letter gives each piece its own answer" {
  pieces = [
    translated(a_piece(1, status: accepted(0)), false),
    a_piece(2, status: :declined),
    a_piece(3, status: :withdrawn),
  ]
  letter = letter_for(pieces, language: :hebrew) else panic("the packet is decided")
  expect letter.contains("„Piece 1”, בכפוף לקבלת אישור")
  expect letter.contains("לא נוכל לפרסם את:\n• „Piece 2”")
  expect letter.contains("הסרנו מהדיון את:\n• „Piece 3”")
}
