// Which names and titles count as the same, tried in each way that they get into the register.
import json
import ./backup
import ./fixtures { a_translation, day, first_packet, first_piece, with_one_translation }
import ./intake { Entry, add_piece, correct_packet, correct_piece, log_packet }
import ./joining
import ./people { Person }
import ./refusals { Refusal }
import ./register { Register }

test "a name in another case is the same person" {
  var register = with_one_translation()
  _ = log_packet(edit register, " vera ", day("2027-01-09"), [
    Entry { ..a_translation, translator: "" },
  ])
  expect register.people.map(person => person.name) == ["Vera", "Lev"]
  expect register.packets[1].pieces[0].translation is none
  renamed = Person { ..register.people[0], name: "LEV" }
  expect register.update_person(renamed) fails Refusal.name_taken
}

// What comes along unseen when text is copied from mail or a word processor.
table Unseen         | text: Str {
  right_to_left_mark | "\u{200f}"
  left_to_right_mark | "\u{200e}"
  embedding          | "\u{202b}"
  end_of_embedding   | "\u{202c}"
  isolate            | "\u{2068}"
  soft_hyphen        | "\u{ad}"
  zero_width_space   | "\u{200b}"
  byte_order_mark    | "\u{feff}"
}

table Gap  | text: Str {
  single   | " "
  double   | "  "
  no_break | "\u{a0}"
  tab      | "\t"
}

data Disguise { marks: List<(u8, Unseen)>, gap: Gap }

// Returns other text that a reader couldn't tell from this.
fn Disguise.of(self, plain: Str) -> Text {
  var parts = List<Text>()
  for char in plain.chars {
    parts.push(if char == ' ' { @gap.text } else { "{char}" })
  }

  for (at, mark) in @marks { parts.insert(at % (parts.size + 1), mark.text) }

  parts.join("")
}

test "names that look the same are one person, and others aren't" (a: Disguise, b: Disguise) {
  (name, near_miss) = each(("נועם שגיא", "נעם שגיא"), ("Ruth Al Magor", "Ruth Almagor"))
  var register = Register()
  first = register.enroll(a.of(name))
  expect register.enroll(b.of(name)) == first
  second = register.enroll(b.of(near_miss))
  expect second != first
  expect register.update_person(Person { id: second, name: b.of(name) }) fails Refusal.name_taken
}

const apostrophes = ["'", "׳", "’", "‘", "ʼ"]
const quotes = [`"`, "\u{05f4}", "“", "”", "„"]
const joiners = ["-", " ", "־", "‐", "‑", "‒", "–", "—", "―", "−", " – "]

// Unicode's Hebrew cantillation marks and points, without the punctuation that lies among them.
type HebrewMark = Int where 0x591 <= it <= 0x5c7 and it is not (0x5be | 0x5c0 | 0x5c3 | 0x5c6)

data Spelling {
  apostrophe: u8,
  quote: u8,
  joiner: u8,
  marks: List<(u8, HebrewMark)>,
  disguise: Disguise,
}

// Returns another way to write the same name.
fn Spelling.of(self, plain: Str) -> Text {
  var parts = List<Text>()
  for char in plain.chars {
    parts.push(match char {
      '\'' => apostrophes[@apostrophe % apostrophes.size]
      '"' => quotes[@quote % quotes.size]
      '-' | ' ' => joiners[@joiner % joiners.size]
      else => "{char}"
    })
  }

  for (at, mark) in @marks { parts[at % parts.size].push_char(Char(mark)) }

  @disguise.of(parts.join(""))
}

test "a name is one person however it's pointed or punctuated, and other letters are another" (
  a: Spelling,
  b: Spelling,
) {
  (name, near_miss) = each(
    ("נועם שגיא", "נעם שגיא"),
    ("ג'ורג' חדאד", "גורג חדאד"),
    (`שרה כ"ץ`, "שרה כ'ץ"),
    ("Tamar Ben-Horin", "Tamar Benhorin"),
    ("Renée O'Hara", "Renee O'Hara"),
  )
  var register = Register()
  first = register.enroll(a.of(name))
  as_entered = copy register.people
  expect register.enroll(b.of(name)) == first and register.people == as_entered
  second = register.enroll(b.of(near_miss))
  expect second != first
  expect register.update_person(Person { id: second, name: b.of(name) }) fails Refusal.name_taken
}

test "a letter and its point may come as one character" {
  var register = Register()
  expect register.enroll("נ\u{fb4b}עם \u{fb2b}ג\u{fb1d}א") == register.enroll("נועם שגיא")
}

test "titles that differ in points or punctuation may share a packet" {
  titles = ["סֵפֶר", "סַפָּר", "Night-Bus", "Night Bus", "ג'ז", "ג׳ז"]
  var register = Register()
  _ = log_packet(
    edit register,
    "Lev",
    day("2027-01-05"),
    titles.map(title => Entry { ..a_translation, title }),
  )
  expect backup.read_backup(json.encode(register)) == register
}

test "titles that look the same can't share a packet" (a: Disguise, b: Disguise) {
  (first, again) = (
    Entry { ..a_translation, title: a.of("שיר ערש") },
    Entry { ..a_translation, title: b.of("שיר ערש") },
  )
  var register = Register()
  expect log_packet(edit register, "Lev", day("2027-01-05"), [
    first,
    again,
  ]) fails Refusal.same_title
  _ = log_packet(edit register, "Lev", day("2027-01-05"), [a_translation, first])
  expect add_piece(edit register, first_packet, again) fails Refusal.same_title
  expect correct_piece(edit register, first_piece, again) fails Refusal.same_title
}

test "a translator's name that looks blank is blank" (disguise: Disguise) {
  var register = Register()
  original = Entry { ..a_translation, translator: disguise.of(" ") }
  _ = log_packet(edit register, "Vera", day("2027-01-05"), [original])
  expect register.packets[0].pieces[0].translation is none
}

test "a space beside a period doesn't pass a name from one saved look-alike to the other" {
  var register = with_one_translation()
  for at, name in ["T. Ben-Horin", "T. Ben Horin"] { register.people[at].name = name }

  expect register.person_named("T.Ben Horin") == register.people[1]
}

// Each of Unicode's kinds of punctuation, and the marks that Hebrew and Arabic have of their own.
const punctuation = ".,:?/&…_()«»'’\"-—\u{5f3}\u{5f4}\u{5be}\u{60c}"
const letters = "aSéבش7"

// A letter or a mark, and what comes before it in each of two spellings.
data Sign { is_mark: Bool, pick: u8, gaps: (Gap?, Gap?) }

// Two spellings that differ only in spaces, and whether any of those is between two letters.
data Respaced { first: Text = "x", second: Text = "x", is_another: Bool = false }

fn respaced(signs: [Sign]) -> Respaced {
  var pair = Respaced {}
  for at, sign in signs {
    pool = unicode.graphemes(if sign.is_mark { punctuation } else { letters }).list()
    pair.first += "{sign.gaps.0?.text else ""}{pool[sign.pick % pool.size]}"
    pair.second += "{sign.gaps.1?.text else ""}{pool[sign.pick % pool.size]}"
    is_between_letters = not sign.is_mark and (at == 0 or not signs[at - 1].is_mark)
    if is_between_letters and (sign.gaps.0 is none) != (sign.gaps.1 is none) {
      pair.is_another = true
    }
  }

  pair
}

// Each way for a name to get into the register.
type Naming = writer | translator | sender | corrected_writer | corrected_sender | renamed

test "a space makes a second person only between two letters" (signs: [Sign; 6], naming: Naming) {
  Respaced { first, second, is_another } = respaced(signs)
  var register = with_one_translation()
  _ = register.enroll(first)
  today = day("2027-01-09")
  match naming {
    :writer => add_piece(edit register, first_packet, Entry {
      ..a_translation,
      title: "Rain",
      writer: second,
    })
    :translator =>
      _ = log_packet(edit register, "Lev", today, [Entry { ..a_translation, translator: second }])
    :sender => _ = log_packet(edit register, second, today, [a_translation])
    :corrected_writer => {
      register.amend(first_piece, it => it.set_permission(none))
      correct_piece(edit register, first_piece, Entry { ..a_translation, writer: second })
    }
    :corrected_sender => correct_packet(edit register, first_packet, second, today)
    :renamed => {
      stranger = register.enroll("Olga")
      register.update_person(Person { id: stranger, name: second }) catch Refusal(_) {
        register.remove_person(stranger)
      }
    }
  }

  expect register.people[2..].map(it => it.name)
    == if is_another { [first, second] } else { [first] }
}

// Each way for two titles to meet in a packet.
type Meeting = logged | added | corrected | joined

fn bring_together(first: Entry, second: Entry, meeting: Meeting) {
  var register = Register()
  today = day("2027-01-05")
  _ = log_packet(edit register, "Lev", today, [a_translation, first])
  match meeting {
    :logged => _ = log_packet(edit register, "Lev", today, [first, second])
    :added => add_piece(edit register, first_packet, second)
    :corrected => correct_piece(edit register, first_piece, second)
    :joined => {
      later = log_packet(edit register, "Lev", today, [second])
      joining.join(edit register, first_packet, later)
    }
  }
}

test "a space makes a second title only between two letters" (signs: [Sign; 6], meeting: Meeting) {
  pair = respaced(signs)
  (first, second) =
    (Entry { ..a_translation, title: pair.first }, Entry { ..a_translation, title: pair.second })
  if pair.is_another {
    bring_together(first, second, meeting)
  } else {
    expect bring_together(first, second, meeting) fails Refusal.same_title
  }
}
