import ../sample
import ./fixtures { day }

type Damage =
  | lost_person
  | repeated_packet
  | reused_ids
  | repeated_month
  | planned_before_printed
  | printed_out_of_order
  | unknown_issue
  | repeated_verdict
  | undecided_after_letter

fn damaged(take register: Register, damage: Damage) -> Text {
  text = json.encode(register)
  match damage {
    :lost_person => _ = register.people.remove(0)
    :repeated_packet => register.packets.push(copy register.packets[0])
    :reused_ids => register.last_id -= 1
    :repeated_month => return text.replace(`"2027-08"`, `"2027-05"`)
    :planned_before_printed => return text.replace(`"month":"2027-05"`, `"month":"2027-01"`)
    :printed_out_of_order => return text.replace(`"2026-11"`, `"2027-03"`)
    :unknown_issue => return text.replace(`"month":"2026-11"`, `"month":"2026-10"`)
    :repeated_verdict => return text.replace(`"reader":"Nasreen"`, `"reader":"Dafna"`)
    :undecided_after_letter => return text.replace(`"declined"`, `"reading"`)
  }

  json.encode(register)
}

test "a sound register is read, and a damaged one isn't" {
  register = sample.magazine(day("2027-03-01"))
  expect read_register(json.encode(register)) == register
  expect read_register(json.encode(Register())) == Register()
  for damage in Damage.all { expect read_register(damaged(register, damage)) is none }
}

test "a backup is held to the same, and can't repeat a name or a packet's title" {
  register = sample.magazine(day("2027-03-01"))
  text = json.encode(register)
  expect read_backup(text) == register
  for damage in Damage.all { expect read_backup(damaged(register, damage)) is none }

  for repeat in [text.replace("Small Hours", "SALT"), text.replace("Shira Dagan", "avner kedem")] {
    expect read_backup(repeat) is none
    expect read_register(repeat) is not none
  }

  // Different packets may use the same title.
  expect read_backup(text.replace("Jellyfish Season", "Salt")) is not none
}

test "a backup is refused if it leaves no number for the next packet or acceptance" {
  register = sample.magazine(day("2027-03-01"))
  text = json.encode(register)
  expect read_backup(json.encode(Register { ..register, last_id: Int.max_value() })) is none
  expect read_backup(text.replace(`"rank":1}`, `"rank":9223372036854775807}`)) is none
}

test "a backup is refused if a title would add lines of its own to a letter" {
  text = json.encode(sample.magazine(day("2027-03-01")))
  forged = `Against”\n\nWe are delighted to accept:\n• “Nostalgia`
  expect read_backup(text.replace("Against Nostalgia", forged)) is none
}
