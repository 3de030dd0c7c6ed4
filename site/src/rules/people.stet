// Writers and translators share one register, since many people are both.

pub type PersonId = distinct Int

pub table Language | label: Str {
  english          | "English"
  hebrew           | "Hebrew"
}

// `language` is the one that their letters are written in.
pub data Person { key id: PersonId, name: Text, email: Text = "", language: Language = :english }
