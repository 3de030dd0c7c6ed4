// Compares names and titles as a reader would. Text that's copied from Hebrew mail often has
// direction marks in it, and a word processor adds soft hyphens and no-break spaces.
//
// Each key ignores more than the one before: `spelling_key`, `spacing_key`, and then `person_key`.
// Titles stop at the second.
import unicode

// Two texts have the same key if they differ only in case, in the width of a space or in what can't
// be seen.
pub fn spelling_key(text: Str) -> Text {
  var seen = ""
  for char in text.chars {
    if not unicode.is_default_ignorable(char) { seen.push_char(char) }
  }

  unicode.name_key(unicode.words(seen).join(" "))
}

pub fn looks_blank(text: Str) -> Bool { spelling_key(text).is_empty() }

// This also ignores a space beside punctuation.
pub fn spacing_key(text: Str) -> Text {
  var key = "", follows_space = false, follows_punctuation = false
  for char in spelling_key(text).chars {
    if char == ' ' {
      follows_space = true
      continue
    }

    is_punctuation = unicode.category(char).label.starts_with("P")
    if follows_space and not follows_punctuation and not is_punctuation { key.push(' ') }
    key.push_char(char)
    follows_space = false
    follows_punctuation = is_punctuation
  }

  key
}

// Two titles are the same if they have the same key. Their points and punctuation count, since
// those may be all that tells two apart.
pub fn title_key(title: Str) -> Text { spacing_key(title) }

// Two names are one person's if they have the same key. Besides their spacing, it ignores Hebrew
// vowel points and cantillation, and which kind of apostrophe, double quote or hyphen was typed.
pub fn person_key(name: Str) -> Text {
  var plain = ""
  for char in unicode.nfd(name).chars {
    if not is_hebrew_mark(char) { plain.push_char(plain_form(char)) }
  }

  spacing_key(plain)
}

fn is_hebrew_mark(char: Char) -> Bool {
  unicode.mark_category(char) is not none and unicode.script(char) == :hebrew
}

const geresh = '\u{5f3}'
const gershayim = '\u{5f4}'
const minus_sign = '\u{2212}'

// Unicode counts every hyphen, and the maqaf, among the dashes.
fn plain_form(char: Char) -> Char {
  if char == geresh or char is '‘' | '’' | '‛' | 'ʼ' { return '\'' }
  if char == gershayim or char is '“' | '”' | '„' | '\u{201f}' { return '"' }
  if char == minus_sign or unicode.category(char) == :dash_punctuation { ' ' } else { char }
}
