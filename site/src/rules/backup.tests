import ../sample
import ./accepting
import ./fixtures {
  a_translation, day, month, pinned, first_packet, first_piece, with_one_translation,
}
import ./forecast
import ./intake { Entry, add_piece, correct_piece, log_packet }
import ./outlook { Outlook }
import ./people { Person }
import ./pieces { Status }
import ./refusals { Refusal }

type Damage =
  | lost_person
  | repeated_packet
  | reused_ids
  | repeated_month
  | planned_before_printed
  | printed_out_of_order
  | unknown_issue
  | repeated_verdict
  | undecided_after_letter

fn damaged(take register: Register, damage: Damage) -> Text {
  text = json.encode(register)
  match damage {
    :lost_person => _ = register.people.remove(0)
    :repeated_packet => register.packets.push(copy register.packets[0])
    :reused_ids => register.last_id -= 1
    :repeated_month => return text.replace(`"2027-08"`, `"2027-05"`)
    :planned_before_printed => return text.replace(`"month":"2027-05"`, `"month":"2027-01"`)
    :printed_out_of_order => return text.replace(`"2026-11"`, `"2027-03"`)
    :unknown_issue => return text.replace(`"month":"2026-11"`, `"month":"2026-10"`)
    :repeated_verdict => return text.replace(`"reader":"Nasreen"`, `"reader":"Dafna"`)
    :undecided_after_letter => return text.replace(`"declined"`, `"reading"`)
  }

  json.encode(register)
}

test "a sound register is read, and a damaged one isn't" {
  register = sample.magazine(day("2027-03-01"))
  expect read_register(json.encode(register)) == register
  expect read_register(json.encode(Register())) == Register()
  for damage in Damage.all { expect read_register(damaged(register, damage)) is none }
}

test "a backup is held to the same, and can't repeat a name or a packet's title" {
  register = sample.magazine(day("2027-03-01"))
  text = json.encode(register)
  expect read_backup(text) == register
  for damage in Damage.all { expect read_backup(damaged(register, damage)) is none }

  for repeat in [text.replace("Small Hours", "SALT"), text.replace("Shira Dagan", "avner kedem")] {
    expect read_backup(repeat) is none
    expect read_register(repeat) is not none
  }

  // Different packets may use the same title.
  expect read_backup(text.replace("Jellyfish Season", "Salt")) is not none
}

test "a backup is refused if it leaves no number for the next packet or acceptance" {
  register = sample.magazine(day("2027-03-01"))
  text = json.encode(register)
  expect read_backup(json.encode(Register { ..register, last_id: Int.max_value() })) is none
  expect read_backup(text.replace(`"rank":1}`, `"rank":9223372036854775807}`)) is none
}

fn sample_with(status: Status) -> Register {
  var register = sample.magazine(day("2027-03-01"))
  register.set_status(register.backlog()[0].id, status)
  register
}

test "a backup keeps a pin, unless it's to no planned issue or leaves no number for the next" {
  sound = sample_with(pinned("2027-08", 1))
  expect read_backup(json.encode(sound)) == sound
  for status in [pinned("2027-07", 1), pinned("2027-02", 1), pinned("2027-08", Int.max_value())] {
    expect read_backup(json.encode(sample_with(status))) is none
  }
}

test "a backup from before there were pins opens with none" {
  text = json.encode(sample.magazine(day("2027-03-01")))
  expect not text.contains(`"pin"`)
  restored = read_backup(text) else panic("the sample is sound")
  expect restored.backlog().all(piece => piece.pin() is none)
}

test "a backup is refused if a title would add lines of its own to a letter" {
  text = json.encode(sample.magazine(day("2027-03-01")))
  forged = `Against”\n\nWe are delighted to accept:\n• “Nostalgia`
  expect read_backup(text.replace("Against Nostalgia", forged)) is none
}

// Returns a copy of the file for each of its numbers or strings, with this value in that one's
// place.
fn with_each_replaced(text: Str, value: Str) -> List<Text> {
  parts = text.split_text(`":`).list()
  var copies = List<Text>()
  for at, part in parts {
    is_string = part.starts_with(`"`)
    if is_string != value.starts_with(`"`) { continue }
    rest: Str = if is_string {
      part[1..].cut('"').1 else panic("a string is closed")
    } else {
      unicode.split_prefix_where(part, char => char == '-' or char.is_digit()).1
    }

    if rest.size == part.size { continue }
    copies.push((parts[..at] + ["{value}{rest}"] + parts[at + 1..]).join(`":`))
  }

  copies
}

fn expect_to_be_usable(take register: Register) {
  entries = ["Dawn", "Dusk"].map(title => Entry { title, genre: :poetry, pages: 1, writer: "Olga" })
  packet = log_packet(edit register, "Olga", day("2027-03-01"), entries)
  for at, piece in copy register.packet(packet).pieces {
    offered = forecast.choices(Outlook(register, month("2027-03")), piece)
    accepting.accept(edit register, piece.id, offered[at].promised_by)
  }

  expect read_backup(json.encode(register)) == register
}

fn expect_legible_letters(register: Register) {
  for packet in register.packets {
    lines = (register.letter_for(packet) else continue).lines()
    expect lines[0].ends_with(",") and not lines[0].ends_with(" ,")
    for piece in packet.pieces {
      expect not piece.title.is_blank()
      expect lines.count(line => line.contains("{piece.title}”")) == 1
    }
  }
}

test "whatever one value of a backup is changed to, it's refused or the editor can work with it" {
  set_time_limit(120s)
  value = each("{Int.max_value()}", "{Int.min_value()}", "0", `""`, `"one\ntwo"`)
  copies = with_each_replaced(json.encode(sample.magazine(day("2027-03-01"))), value)
  expect copies.size > 100
  for text in copies {
    register = read_backup(text) else continue
    expect_legible_letters(register)
    expect_to_be_usable(register)
  }
}

test "a register reads back from JSON, and other JSON isn't taken for one" {
  register = with_one_translation()
  expect json.try_decode<Register>(json.encode(register)) == register
  expect json.try_decode<Register>(`{"name": "something else"}`) is none
}

test "two saved people whose names look the same each keep their own work" {
  var register = with_one_translation()
  register.people[1].name = "Vera\u{200f}"
  before = copy register
  expect read_backup(json.encode(register)) == register
  correct_piece(edit register, first_piece, Entry { ..a_translation, translator: "Vera\u{200f}" })

  register.update_person(copy register.people[1])
  expect register == before
  renamed = Person { ..register.people[0], name: "VERA" }
  expect register.update_person(renamed) fails Refusal.name_taken
}

test "two spellings that were saved as two people are restored as two, and each is still found" {
  names = each(
    ["ג'ורג' חדאד", "ג׳ורג׳ חדאד"],
    ["Ben-Horin", "Ben Horin"],
    ["נועם", "נוֹעַם"],
    ["S. Y. Levin", "S.Y. Levin"],
  )
  var register = with_one_translation()
  for at, name in names { register.people[at].name = name }

  before = copy register
  expect read_backup(json.encode(register)) == register
  for person in before.people {
    register.update_person(person)
    expect register.enroll(person.name) == person.id
    expect register.enroll(" {person.name.upper_ascii()}\u{200f}") == person.id
  }

  expect register == before
}

test "two titles that were saved in one packet are restored, and don't stop other work on it" {
  var register = Register()
  (first, second) =
    (Entry { ..a_translation, title: "Poem No. 1" }, Entry { ..a_translation, title: "Poem No.1" })
  _ = log_packet(edit register, "Lev", day("2027-01-05"), [a_translation, first])
  register.amend(first_piece, it => it.title = second.title)
  expect read_backup(json.encode(register)) == register

  correct_piece(edit register, first_piece, Entry { ..second, pages: 3 })
  add_piece(edit register, first_packet, a_translation)
  expect register.packets[0].pieces.map(it => "{it.title}, {it.pages}")
    == ["Poem No.1, 3", "Poem No. 1, 2", "Snow, 2"]
  expect correct_piece(edit register, first_piece, first) fails Refusal.same_title
  expect add_piece(edit register, first_packet, second) fails Refusal.same_title
}
