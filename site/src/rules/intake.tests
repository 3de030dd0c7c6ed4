import ./fixtures {
  a_translation, accepted, day, month, first_packet, first_piece, with_one_translation,
}
import ./packets { SentLetter }
import ./pieces { Verdict }

fn consent_for(register: Register) -> Consent { Consent(register, register.packets[0].pieces[0]) }

test "a correction keeps the verdicts, and the permission unless the people change" {
  var register = with_one_translation()
  register.amend(first_piece, it => it.verdicts.push(Verdict { reader: "Noa", vote: :yes }))
  correct_piece(edit register, first_piece, Entry { ..a_translation, pages: 3 })
  expect not register.packets[0].pieces[0].lacks_permission()
  expect register.packets[0].pieces[0].verdicts == [Verdict { reader: "Noa", vote: :yes }]

  olgas = Entry { ..a_translation, writer: "Olga" }
  expect correct_piece(edit register, first_piece, olgas) fails Refusal.consent_needed
  correct_piece(edit register, first_piece, olgas, consent: consent_for(register))
  expect register.packets[0].pieces[0].lacks_permission()
}

test "a new translator is recorded, and needs a permission of their own" {
  var register = with_one_translation()
  elis = Entry { ..a_translation, translator: "Eli" }
  correct_piece(edit register, first_piece, elis, consent: consent_for(register))
  translation = register.packets[0].pieces[0].translation else panic("it's still a translation")
  expect register.person(translation.translator).name == "Eli" and translation.permission is none
}

test "a packet can't be logged with one title twice" {
  var register = Register()
  twice = [a_translation, Entry { ..a_translation, title: "SNOW" }]
  expect log_packet(edit register, "Lev", day("2027-01-05"), twice) fails Refusal.same_title
}

test "someone who only sent a packet can be removed once it's readdressed" {
  var register = with_one_translation()
  correct_packet(edit register, first_packet, "An agent", day("2027-01-05"))
  agent = register.packets[0].sender
  expect register.remove_person(agent) fails Refusal.has_work
  correct_packet(edit register, first_packet, "Lev", day("2027-01-05"))
  register.remove_person(agent)
  expect register.people.map(person => person.name) == ["Vera", "Lev"]
}

test "a packet can't be emptied, repeat a title, or grow after its letter" {
  var register = with_one_translation()
  expect log_packet(edit register, "Lev", day("2027-01-05"), []) fails Refusal.last_piece
  expect register.packet(first_packet).remove_piece(first_piece) fails Refusal.last_piece
  expect add_piece(edit register, first_packet, a_translation) fails Refusal.same_title
  register.set_status(first_piece, :declined)
  register.packet(first_packet).mark_sent(SentLetter { sent_on: day("2027-02-01"), text: "Sorry" })
  expect add_piece(edit register, first_packet, Entry {
    ..a_translation,
    title: "Rain",
  }) fails Refusal.letter_sent
}

test "printed work and the people in it stay on record" {
  var register = with_one_translation()
  register.set_status(first_piece, accepted(0))
  register.set_status(first_piece, :printed(month("2027-03")))
  expect register.amend(first_piece, it => it.set_permission(none)) fails Refusal.in_print
  expect register.remove_packet(copy register.packet(first_packet)) fails Refusal.in_print
  for person in copy register.people {
    expect register.remove_person(person.id) fails Refusal.has_work
  }
}
