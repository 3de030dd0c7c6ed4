import json
import ./backup
import ./fixtures { day, month, accepted }
import ./joining
import ./packets { SentLetter }
import ./people { Person }
import ./pieces { Permission, Verdict }

const entry = Entry { title: " Snow ", genre: :poetry, pages: 2, writer: "Vera", translator: "Lev" }
const packet = PacketId(1)
const piece = PieceId(2)

fn with_one_translation() -> Register {
  var register = Register()
  _ = log_packet(edit register, "Lev", day("2027-01-05"), [entry])
  permission = Permission { granted_by: "Vera", granted_on: day("2027-01-06") }
  register.amend(piece, it => it.set_permission(permission))
  register
}

fn consent_for(register: Register) -> Consent { Consent(register, register.packets[0].pieces[0]) }

test "a name in another case is the same person" {
  var register = with_one_translation()
  _ = log_packet(edit register, " vera ", day("2027-01-09"), [Entry { ..entry, translator: "" }])
  expect register.people.map(person => person.name) == ["Vera", "Lev"]
  expect register.packets[1].pieces[0].translation is none
  renamed = Person { ..register.people[0], name: "LEV" }
  expect register.update_person(renamed) fails Refusal.name_taken
}

test "a correction keeps the verdicts, and the permission unless the people change" {
  var register = with_one_translation()
  register.amend(piece, it => it.verdicts.push(Verdict { reader: "Noa", vote: :yes }))
  correct_piece(edit register, piece, Entry { ..entry, pages: 3 })
  expect not register.packets[0].pieces[0].lacks_permission()
  expect register.packets[0].pieces[0].verdicts == [Verdict { reader: "Noa", vote: :yes }]

  olgas = Entry { ..entry, writer: "Olga" }
  expect correct_piece(edit register, piece, olgas) fails Refusal.consent_needed
  correct_piece(edit register, piece, olgas, consent: consent_for(register))
  expect register.packets[0].pieces[0].lacks_permission()
}

test "a new translator is recorded, and needs a permission of their own" {
  var register = with_one_translation()
  elis = Entry { ..entry, translator: "Eli" }
  correct_piece(edit register, piece, elis, consent: consent_for(register))
  translation = register.packets[0].pieces[0].translation else panic("it's still a translation")
  expect register.person(translation.translator).name == "Eli" and translation.permission is none
}

test "a packet can't be logged with one title twice" {
  var register = Register()
  twice = [entry, Entry { ..entry, title: "SNOW" }]
  expect log_packet(edit register, "Lev", day("2027-01-05"), twice) fails Refusal.same_title
}

test "someone who only sent a packet can be removed once it's readdressed" {
  var register = with_one_translation()
  correct_packet(edit register, packet, "An agent", day("2027-01-05"))
  agent = register.packets[0].sender
  expect register.remove_person(agent) fails Refusal.has_work
  correct_packet(edit register, packet, "Lev", day("2027-01-05"))
  register.remove_person(agent)
  expect register.people.map(person => person.name) == ["Vera", "Lev"]
}

test "a packet can't be emptied, repeat a title, or grow after its letter" {
  var register = with_one_translation()
  expect log_packet(edit register, "Lev", day("2027-01-05"), []) fails Refusal.last_piece
  expect register.packet(packet).remove_piece(piece) fails Refusal.last_piece
  expect add_piece(edit register, packet, entry) fails Refusal.same_title
  register.set_status(piece, :declined)
  register.packet(packet).mark_sent(SentLetter { sent_on: day("2027-02-01"), text: "Sorry" })
  expect add_piece(edit register, packet, Entry {
    ..entry,
    title: "Rain",
  }) fails Refusal.letter_sent
}

test "printed work and the people in it stay on record" {
  var register = with_one_translation()
  register.set_status(piece, accepted(0))
  register.set_status(piece, :printed(month("2027-03")))
  expect register.amend(piece, it => it.set_permission(none)) fails Refusal.in_print
  expect register.remove_packet(copy register.packet(packet)) fails Refusal.in_print
  for person in copy register.people {
    expect register.remove_person(person.id) fails Refusal.has_work
  }
}

test "a register reads back from JSON, and other JSON isn't taken for one" {
  register = with_one_translation()
  expect json.try_decode<Register>(json.encode(register)) == register
  expect json.try_decode<Register>(`{"name": "something else"}`) is none
}

// What comes along unseen when text is copied from mail or a word processor.
table Unseen         | text: Str {
  right_to_left_mark | "\u{200f}"
  left_to_right_mark | "\u{200e}"
  embedding          | "\u{202b}"
  end_of_embedding   | "\u{202c}"
  isolate            | "\u{2068}"
  soft_hyphen        | "\u{ad}"
  zero_width_space   | "\u{200b}"
  byte_order_mark    | "\u{feff}"
}

table Gap  | text: Str {
  single   | " "
  double   | "  "
  no_break | "\u{a0}"
  tab      | "\t"
}

data Disguise { marks: List<(u8, Unseen)>, gap: Gap }

// Returns other text that a reader couldn't tell from this.
fn Disguise.of(self, plain: Str) -> Text {
  var parts = List<Text>()
  for char in plain.chars {
    parts.push(if char == ' ' { @gap.text } else { "{char}" })
  }

  for (at, mark) in @marks { parts.insert(at % (parts.size + 1), mark.text) }

  parts.join("")
}

test "names that look the same are one person, and others aren't" (a: Disguise, b: Disguise) {
  (name, near_miss) = each(("נועם שגיא", "נעם שגיא"), ("Ruth Al Magor", "Ruth Almagor"))
  var register = Register()
  first = register.enroll(a.of(name))
  expect register.enroll(b.of(name)) == first
  second = register.enroll(b.of(near_miss))
  expect second != first
  expect register.update_person(Person { id: second, name: b.of(name) }) fails Refusal.name_taken
}

const apostrophes = ["'", "׳", "’", "‘", "ʼ"]
const quotes = [`"`, "\u{05f4}", "“", "”", "„"]
const joiners = ["-", " ", "־", "‐", "‑", "‒", "–", "—", "―", "−", " – "]

// Unicode's Hebrew cantillation marks and points, without the punctuation that lies among them.
type HebrewMark = Int where 0x591 <= it <= 0x5c7 and it is not (0x5be | 0x5c0 | 0x5c3 | 0x5c6)

data Spelling {
  apostrophe: u8,
  quote: u8,
  joiner: u8,
  marks: List<(u8, HebrewMark)>,
  disguise: Disguise,
}

// Returns another way to write the same name.
fn Spelling.of(self, plain: Str) -> Text {
  var parts = List<Text>()
  for char in plain.chars {
    parts.push(match char {
      '\'' => apostrophes[@apostrophe % apostrophes.size]
      '"' => quotes[@quote % quotes.size]
      '-' | ' ' => joiners[@joiner % joiners.size]
      else => "{char}"
    })
  }

  for (at, mark) in @marks { parts[at % parts.size].push_char(Char(mark)) }

  @disguise.of(parts.join(""))
}

test "a name is one person however it's pointed or punctuated, and other letters are another" (
  a: Spelling,
  b: Spelling,
) {
  (name, near_miss) = each(
    ("נועם שגיא", "נעם שגיא"),
    ("ג'ורג' חדאד", "גורג חדאד"),
    (`שרה כ"ץ`, "שרה כ'ץ"),
    ("Tamar Ben-Horin", "Tamar Benhorin"),
    ("Renée O'Hara", "Renee O'Hara"),
  )
  var register = Register()
  first = register.enroll(a.of(name))
  as_entered = copy register.people
  expect register.enroll(b.of(name)) == first and register.people == as_entered
  second = register.enroll(b.of(near_miss))
  expect second != first
  expect register.update_person(Person { id: second, name: b.of(name) }) fails Refusal.name_taken
}

test "a letter and its point may come as one character" {
  var register = Register()
  expect register.enroll("נ\u{fb4b}עם \u{fb2b}ג\u{fb1d}א") == register.enroll("נועם שגיא")
}

test "titles that differ in points or punctuation may share a packet" {
  titles = ["סֵפֶר", "סַפָּר", "Night-Bus", "Night Bus", "ג'ז", "ג׳ז"]
  var register = Register()
  _ = log_packet(
    edit register,
    "Lev",
    day("2027-01-05"),
    titles.map(title => Entry { ..entry, title }),
  )
  expect backup.read_backup(json.encode(register)) == register
}

test "titles that look the same can't share a packet" (a: Disguise, b: Disguise) {
  (first, again) =
    (Entry { ..entry, title: a.of("שיר ערש") }, Entry { ..entry, title: b.of("שיר ערש") })
  var register = Register()
  expect log_packet(edit register, "Lev", day("2027-01-05"), [
    first,
    again,
  ]) fails Refusal.same_title
  _ = log_packet(edit register, "Lev", day("2027-01-05"), [entry, first])
  expect add_piece(edit register, packet, again) fails Refusal.same_title
  expect correct_piece(edit register, piece, again) fails Refusal.same_title
}

test "a translator's name that looks blank is blank" (disguise: Disguise) {
  var register = Register()
  original = Entry { ..entry, translator: disguise.of(" ") }
  _ = log_packet(edit register, "Vera", day("2027-01-05"), [original])
  expect register.packets[0].pieces[0].translation is none
}

test "two saved people whose names look the same each keep their own work" {
  var register = with_one_translation()
  register.people[1].name = "Vera\u{200f}"
  before = copy register
  expect backup.read_backup(json.encode(register)) == register
  correct_piece(edit register, piece, Entry { ..entry, translator: "Vera\u{200f}" })
  register.update_person(copy register.people[1])
  expect register == before
  renamed = Person { ..register.people[0], name: "VERA" }
  expect register.update_person(renamed) fails Refusal.name_taken
}

test "two spellings that were saved as two people are restored as two, and each is still found" {
  names = each(
    ["ג'ורג' חדאד", "ג׳ורג׳ חדאד"],
    ["Ben-Horin", "Ben Horin"],
    ["נועם", "נוֹעַם"],
    ["S. Y. Levin", "S.Y. Levin"],
  )
  var register = with_one_translation()
  for at, name in names { register.people[at].name = name }

  before = copy register
  expect backup.read_backup(json.encode(register)) == register
  for person in before.people {
    register.update_person(person)
    expect register.enroll(person.name) == person.id
    expect register.enroll(" {person.name.upper_ascii()}\u{200f}") == person.id
  }

  expect register == before
}

test "a space beside a period doesn't pass a name from one saved look-alike to the other" {
  var register = with_one_translation()
  for at, name in ["T. Ben-Horin", "T. Ben Horin"] { register.people[at].name = name }

  expect register.person_named("T.Ben Horin") == register.people[1]
}

test "two titles that were saved in one packet are restored, and don't stop other work on it" {
  var register = Register()
  (first, second) = (Entry { ..entry, title: "Poem No. 1" }, Entry { ..entry, title: "Poem No.1" })
  _ = log_packet(edit register, "Lev", day("2027-01-05"), [entry, first])
  register.amend(piece, it => it.title = second.title)
  expect backup.read_backup(json.encode(register)) == register

  correct_piece(edit register, piece, Entry { ..second, pages: 3 })
  add_piece(edit register, packet, entry)
  expect register.packets[0].pieces.map(it => "{it.title}, {it.pages}")
    == ["Poem No.1, 3", "Poem No. 1, 2", "Snow, 2"]
  expect correct_piece(edit register, piece, first) fails Refusal.same_title
  expect add_piece(edit register, packet, second) fails Refusal.same_title
}

// Each of Unicode's kinds of punctuation, and the marks that Hebrew and Arabic have of their own.
const punctuation = ".,:?/&…_()«»'’\"-—\u{5f3}\u{5f4}\u{5be}\u{60c}"
const letters = "aSéבش7"

// A letter or a mark, and what comes before it in each of two spellings.
data Sign { is_mark: Bool, pick: u8, gaps: (Gap?, Gap?) }

// Two spellings that differ only in spaces, and whether any of those is between two letters.
data Respaced { first: Text = "x", second: Text = "x", is_another: Bool = false }

fn respaced(signs: [Sign]) -> Respaced {
  var pair = Respaced {}
  for at, sign in signs {
    pool = unicode.graphemes(if sign.is_mark { punctuation } else { letters }).list()
    pair.first += "{sign.gaps.0?.text else ""}{pool[sign.pick % pool.size]}"
    pair.second += "{sign.gaps.1?.text else ""}{pool[sign.pick % pool.size]}"
    is_between_letters = not sign.is_mark and (at == 0 or not signs[at - 1].is_mark)
    if is_between_letters and (sign.gaps.0 is none) != (sign.gaps.1 is none) {
      pair.is_another = true
    }
  }

  pair
}

// Each way for a name to get into the register.
type Naming = writer | translator | sender | corrected_writer | corrected_sender | renamed

test "a space makes a second person only between two letters" (signs: [Sign; 6], naming: Naming) {
  Respaced { first, second, is_another } = respaced(signs)
  var register = with_one_translation()
  _ = register.enroll(first)
  today = day("2027-01-09")
  match naming {
    :writer => add_piece(edit register, packet, Entry { ..entry, title: "Rain", writer: second })
    :translator =>
      _ = log_packet(edit register, "Lev", today, [Entry { ..entry, translator: second }])
    :sender => _ = log_packet(edit register, second, today, [entry])
    :corrected_writer => {
      register.amend(piece, it => it.set_permission(none))
      correct_piece(edit register, piece, Entry { ..entry, writer: second })
    }
    :corrected_sender => correct_packet(edit register, packet, second, today)
    :renamed => {
      stranger = register.enroll("Olga")
      register.update_person(Person { id: stranger, name: second }) catch Refusal(_) {
        register.remove_person(stranger)
      }
    }
  }

  expect register.people[2..].map(it => it.name)
    == if is_another { [first, second] } else { [first] }
}

// Each way for two titles to meet in a packet.
type Meeting = logged | added | corrected | joined

fn bring_together(first: Entry, second: Entry, meeting: Meeting) {
  var register = Register()
  today = day("2027-01-05")
  _ = log_packet(edit register, "Lev", today, [entry, first])
  match meeting {
    :logged => _ = log_packet(edit register, "Lev", today, [first, second])
    :added => add_piece(edit register, packet, second)
    :corrected => correct_piece(edit register, piece, second)
    :joined => {
      later = log_packet(edit register, "Lev", today, [second])
      joining.join(edit register, packet, later)
    }
  }
}

test "a space makes a second title only between two letters" (signs: [Sign; 6], meeting: Meeting) {
  pair = respaced(signs)
  (first, second) = (Entry { ..entry, title: pair.first }, Entry { ..entry, title: pair.second })
  if pair.is_another {
    bring_together(first, second, meeting)
  } else {
    expect bring_together(first, second, meeting) fails Refusal.same_title
  }
}
