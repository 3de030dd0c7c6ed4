// Compares names and titles as a reader would. Text that's copied from Hebrew mail often has
// direction marks in it, and a word processor adds soft hyphens and no-break spaces.
import unicode

// Two texts have the same key if they differ only in case, in spacing or in what can't be seen.
pub fn spelling_key(text: Str) -> Text {
  var seen = ""
  for char in text.chars {
    if not unicode.is_default_ignorable(char) { seen.push_char(char) }
  }

  unicode.name_key(unicode.words(seen).join(" "))
}

pub fn looks_blank(text: Str) -> Bool { spelling_key(text).is_empty() }
