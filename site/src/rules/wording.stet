// The sentences of a decision letter. The Hebrew is chosen to read the same for any recipient, so
// the register needn't know anyone's gender.
import time { Date, YearMonth }
import ./dates { day_text, month_text }
import ./letters { Answer, Section }
import ./people { Language }
import ./pieces { Piece }

pub data Signature { magazine: Text = "", editor: Text = "" }

pub fn greeting(language: Language, name: Str) -> Text {
  match language {
    :english => "Dear {name},"
    :hebrew => "שלום {name},"
  }
}

pub fn thanks(language: Language, magazine: Str, received_on: Date) -> Text {
  day = day_text(received_on, language)
  match language {
    :english => "Thank you for sending your work to {magazine}. It reached us on {day}."
    :hebrew => "תודה ששלחת מיצירותיך לכתב העת {magazine}. פנייתך הגיעה אלינו ב־{day}."
  }
}

pub spec fn headed_list(language: Language, answer: Answer, pieces: [Piece]) -> [u8] {
  lead(language, answer).bytes + pieces.flat_map(piece => "\n{entry(language, piece)}".bytes)
}

pub fn section(language: Language, part: Section) -> Text {
  claim result.bytes == headed_list(language, part.answer, part.pieces)

  var text: Text = lead(language, part.answer)
  for piece in part.pieces { text.add("\n{entry(language, piece)}") }

  text
}

pub fn farewell(language: Language, signature: Signature) -> Text {
  lines: List<Text> = [closing(language), signature.editor, signature.magazine]
  lines.filter(line => not line.is_blank()).join("\n")
}

// A projected date is only a guess, so a letter names no date but one that the editor has promised.
fn entry(language: Language, piece: Piece) -> Text {
  claim result.starts_with("• “{piece.title}”") or result.starts_with("• „{piece.title}”")

  var parts: List<Text> = [quoted(language, piece.title)]
  if piece.promised_by() is some(month) { parts.push(promise(language, month)) }
  match piece.status {
    :accepted(_) if piece.lacks_permission() => parts.push(condition(language))
    :printed(month) => parts.push(printed(language, month))
    else => {}
  }

  "• {parts.join(", ")}"
}

fn quoted(language: Language, title: Str) -> Text {
  match language {
    :english => "“{title}”"
    :hebrew => "„{title}”"
  }
}

fn promise(language: Language, month: YearMonth) -> Text {
  match language {
    :english => "to appear by {month_text(month, language)}"
    :hebrew => "לפרסום עד {month_text(month, language)}"
  }
}

fn printed(language: Language, month: YearMonth) -> Text {
  match language {
    :english => "in our issue of {month_text(month, language)}"
    :hebrew => "בגיליון {month_text(month, language)}"
  }
}

table lead(language: Language, answer: Answer) -> Str {
  :english | :accepted  => "We are delighted to accept:"
  :english | :declined  => "We read with care, but are unable to find a place for:"
  :english | :withdrawn => "As you asked, we have withdrawn:"
  :hebrew  | :accepted  => "אנו שמחים לקבל לפרסום את:"
  :hebrew  | :declined  => "קראנו בעיון, אך לצערנו לא נוכל לפרסם את:"
  :hebrew  | :withdrawn => "לבקשתך, הסרנו מהדיון את:"
}

table condition(language: Language) -> Str {
  :english => "provided that we receive the rights holder's permission"
  :hebrew  => "בכפוף לקבלת אישור מבעלי הזכויות"
}

table closing(language: Language) -> Str {
  :english => "With best wishes,"
  :hebrew  => "בברכה,"
}
